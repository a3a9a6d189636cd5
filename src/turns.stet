// Gives a name's files to one connection at a time. The records can't do that, since a SETTLE ends
// an attempt while its own connection may still be writing.
import ./machine { Name }

pub shared port Turns = Holders { begin, end }

// A turn is ended by its number, so that ending it twice can't end the next one.
pub type Holders { numbers: Map<Text, Int> = Map(), next_number: Int = 0 }

pub fn new() -> Holders { Holders {} }

pub unique type Turn { number: Int } cleanup Turns.end(number)

pub fn Holders.begin(edit self, name: Name) -> Int? {
  claim (result is none) == (old @numbers).has(name) and @numbers.has(name)

  if @numbers.has(name) { return none }
  @next_number += 1
  @numbers[name] = @next_number
  @next_number
}

pub fn Holders.end(edit self, number: Int) { @numbers.retain((_, held) => held != number) }

// Returns none if it's another connection's turn.
pub fn try_to_begin(name: Name) -> Turn? { Turn { number: try Turns.begin(name) } }

// Ends it before it's dropped.
pub fn Turn.end(self) { Turns.end(@number) }
