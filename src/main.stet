import ./creature

fn main() {
  Console.print("{creature.all().size} creatures could be out there.")
}
