import ./storyteller { Storyteller }

fn main() {
  Console.print("{Storyteller.new().suspects.size} creatures could be out there.")
}
