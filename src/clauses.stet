// Numbered clauses, and the changes that a proposal makes to them.
import json { Json }
import sql { Row }

// Clauses are numbered as in a statute, and are never renumbered, so that a reference to "clause 3"
// stays right. A clause that's inserted after 2 is 2A, and 2AA goes between 2A and 2B.
pub type ClauseNumber = Text
  where is_clause_number(it),
    "must be a number from 0 to 9999 and up to four capital letters, as in 2 or 2A"

fn is_clause_number(text: Str) -> Bool {
  (digits, letters) = split_number(text)
  1 <= digits.size <= 4
    and (digits == "0" or not digits.starts_with("0"))
    and letters.size <= 4
    and letters.bytes.all(letter => letter is 'A'..='Z')
}

const digit = ascii_set("0123456789")

fn split_number(text: Str) -> (Str, Str) {
  end = text.skip(0, digit)
  (text[..end], text[end..])
}

// A key that sorts clauses in the order that they're read. With no leading zeros, a number that has
// fewer digits is smaller.
pub fn position(number: Str) -> (Int, Text) { (split_number(number).0.size, copy number) }

pub type Wording = Text
  where not it.is_blank() and it.size <= 20_000, "must have 1 to 20,000 bytes of text"

pub type Change = add(Wording) | replace(Wording) | remove

// What the clause says after the change, or none if it's gone.
pub fn Change.wording(self) -> Str? {
  match self {
    :add(wording) | :replace(wording) => wording
    :remove => none
  }
}

// A motion's clauses, as additions to an empty text.
pub fn numbered(texts: [Wording]) -> Map<ClauseNumber, Change> {
  var changes = Map<ClauseNumber, Change>()
  for at, text in texts { changes["{at + 1}"] = :add(text) }
  changes
}

// ## As requests, replies and rows have them

pub type Action = add | replace | remove

pub data WrittenChange { action: Action, clause: ClauseNumber, text: Wording? = none }
  where (text is none) == (action is :remove), "needs a text, unless it's a removal, which has none"

pub WrittenChange is Json
pub WrittenChange is Row

pub spec fn spells(written: WrittenChange, change: Change) -> Bool {
  match change {
    :add(text) => written.action is :add and written.text == text
    :replace(text) => written.action is :replace and written.text == text
    :remove => written.action is :remove
  }
}

pub fn WrittenChange.change(self) -> Change {
  claim spells(self, result)

  text = @text else return :remove
  if @action is :add { :add(text) } else { :replace(text) }
}

// Lists changes in the order of their clauses.
pub fn written(changes: Map<ClauseNumber, Change>) -> List<WrittenChange> {
  claim every it in result {
    changes.get(it.clause) is some(change) and spells(it, change)
  }

  claim every clause, _ in changes {
    any it in result { it.clause == clause }
  }

  listed = changes.map((clause, change) => match change {
    :add(text) => WrittenChange { action: :add, clause, text }
    :replace(text) => WrittenChange { action: :replace, clause, text }
    :remove => WrittenChange { action: :remove, clause }
  })

  listed.sorted_by(change => position(change.clause))
}

test "a clause has one spelling" {
  expect is_clause_number(each("1", "0A", "12", "2AB", "9999ZZZZ"))
  expect not is_clause_number(each("", "A", "01", "2a", "2A1", " 2", "-1", "10000", "1AAAAA", "2É"))
}

test "an inserted clause is read between its neighbors" {
  in_order = ["0A", "1", "2", "2A", "2AA", "2B", "3", "9Z", "10", "10A", "11"]
  expect in_order.reversed().sorted_by(position) == in_order
}

type Digits = Int where 0 <= it <= 9999
type Letter = u8 where 'A' <= it <= 'Z'
type Letters = List<Letter> where it.size <= 4

test "clauses are read by their numbers, and then by their letters" (
  a: (Digits, Letters),
  b: (Digits, Letters),
) {
  spelled = [a, b].map(((digits, letters)) => "{digits}{letters.map(it => "{Char(it)}").join("")}")
  expect (position(spelled[0]) < position(spelled[1])) == (a < b)
}
