import cli
import io
import printf
import ./dawn
import ./friends
import ./hours { Hour }
import ./reading/listener { Listener }
import ./night { Night }
import ./page
import ./reading/replies
import ./reading/sleep
import ./storyteller { Storyteller }
import ./trials

// A campfire story. Type what you do about the eyes in the dark, and at dawn, meet their owner.
data Options {
  names: List<Text>,  // friends who take turns
  seed: u64?,         // tell the same story whenever the same things are typed
}

Options is cli.Cli { names as "NAME", seed as "--seed N" }

// Nothing finds out what a creature would do, except to add a clue or to explain one at dawn.
claim never uses trials.react except [Storyteller.tell, dawn.tell]
claim never uses Storyteller.tell except [Night.act]

fn play(seed: u64, names: [Text]) {
  // There's one night, and each action is taken at the hour and the fire of the latest prompt.
  claim Night.new.calls.size == 1
  claim before Night.act(acting, _) {
    last Night.prompt(shown, hour, _) returned prompt
      and acting.hour == hour
      and acting.fire() == shown.fire()
      and page.print([prompt]) called
  }

  // An hour is spent only on the action that the latest line called for, so never on an offer.
  claim Listener.new.calls.size == 1
  claim before Night.act(_, action) { last Listener.hear returned :act(action) }
  claim after Listener.hear returned :offer(action) {
    page.print([listener.offer_text(action)]) called
  }

  // A bet is the one that the latest line made, for the friend that it named or whose turn it is.
  claim before Night.bet(_, friend, trait) {
    last Listener.hear returned :bet(named, trait)
      and last Night.prompt(_, hour, _) returned _
      and friend == friends.bettor(named, hour, names)
  }

  // What the night has to say is printed.
  claim after Night.bet(_, _, _) returned reply { page.print([reply]) called }
  claim after Night.act(_, _) returned story { page.print(story) called }
  claim after Night.think(_) returned thoughts { page.print(thoughts) called }
  claim after Night.end(_, _) returned story { page.print(story) called }

  // Dawn always comes, unless the campers quit or their input can't be read.
  claim if succeeds { Night.end called or last Listener.hear returned :quit }

  // It comes early only if the latest line asked for sleep, or the input has ended.
  claim before Night.end(ending, _) {
    ending.hour is none
      or last io.Reader.read_line returned none
      or (last io.Reader.read_line returned some(line) and sleep.is_asked_for(line.utf8_lossy()))
  }

  var camp = Night.new(seed), ear = Listener.new(), input = io.stdin()
  page.print(night.opening)
  page.print([replies.help])
  while camp.hour is some(hour) {
    page.print([camp.prompt(hour, names)])
    line = input.read_line() else break
    match ear.hear(line.utf8_lossy(), names) {
      :act(action) => page.print(camp.act(action))
      :offer(action) => page.print([listener.offer_text(action)])
      :bet(named, trait) => page.print([camp.bet(friends.bettor(named, hour, names), trait)])
      :think => page.print(camp.think())
      :help => page.print([replies.help])
      :unclear(puzzle) => page.print([puzzle.reply])
      :sleep => break
      :quit => {
        page.print(["You zip up the tent. Whatever it was, it will never have to decide."])
        return
      }
    }
  }

  if camp.hour is not none {
    page.print(["Somehow, watched all the while, you fall asleep."])
  }

  page.print(camp.end(names))
}

pub fn main() -> u8 {
  options = cli.read<Options>("eyes") catch e { return cli.report(e) }
  if options.names.size > Hour.all.size {
    return io.report(2, "eyes: a night has turns for only eight friends")
  }

  if options.names.any(name => name.is_blank()) {
    return io.report(2, "eyes: a friend's name can't be blank")
  }

  seed = options.seed else Random.bytes(8).load_le64(0)
  play(seed, options.names.map(name => printf.replace_control_chars(name))) catch e {
    return io.report(1, "eyes: {e}")
  }

  0
}
