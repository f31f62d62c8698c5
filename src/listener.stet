// Hears each line in turn, and asks before an hour is spent on a guess.
import ./commands { Command }
import ./plain
import ./trials { Action }

pub type Listener { pub readonly offer: Action? = none }  // What the latest line was taken to mean.

pub fn Listener.new() -> Listener {
  claim result.offer is none

  Listener {}
}

pub fn Listener.hear(edit self, line: Str) -> Command {
  // An offer stands for just the next line.
  claim @offer == if result is :offer(action) { some(action) } else { none }

  // Yes takes the action that was offered, and no takes none. Any other line is read afresh.
  claim result == match (old @offer, answer_in(line)) {
    (some(action), some(:yes)) => Command.act(action)
    (some(_), some(:no)) => Command.unclear(:negative)
    else => read(line)
  }

  if @offer.take() is some(action) and answer_in(line) is some(answer) {
    return if answer == :yes { :act(action) } else { :unclear(:negative) }
  }

  command = read(line)
  if command is :offer(action) { @offer = action }
  command
}

type Answer = yes | no

fn answer_in(line: Str) -> Answer? {
  match line.trim().trim_chars(ascii_set(".!")).lower_ascii() {
    "yes" | "y" => :yes
    "no" | "n" => :no
    else => none
  }
}

fn read(line: Str) -> Command {
  claim if result is :act(action) { plain.is_plain(line, action) }

  command = commands.parse(line)
  if command is :act(action) and not plain.is_plain(line, action) {
    :offer(action)
  } else {
    command
  }
}

pub fn offer_text(action: Action) -> Text {
  claim result.contains(action.recap())

  "The storyteller heard: {action.recap()}\nType yes if that's right, or say what you do instead."
}
