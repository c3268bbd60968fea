// The people who come to the stall. Who they are goes by the order that they first arrive in, and
// never by the vase, so nothing about a customer gives a returning copy away.

pub type Hair = bun | bob | curls | crop | beard
pub type Hat = bare | beret | brim

pub table Customer | called: Str | hair: Hair | hat: Hat | story: Str {
  odile            | "Odile"     | :bun       | :bare    | "My sister has her eye on this one."
  kwame            | "Kwame"     | :beard     | :brim    | "My mantelpiece has two ends, and I have one vase."
  mei              | "Mei"       | :bob       | :beret   | "The cat has started looking at it."
  anselm           | "Anselm"    | :curls     | :bare    | "I've only borrowed this, and I can't bear to give it back."
  priya            | "Priya"     | :bob       | :bare    | "I found it three stalls down, under some lampshades."
  tomas            | "Tomas"     | :crop      | :brim    | "We smash it in the second act, and the play runs two nights."
  ines             | "Inés"      | :curls     | :bare    | "I've grown far too many dahlias."
  bram             | "Bram"      | :beard     | :beret   | "I paint still lifes, and I'm ready for a bigger cast."
  zainab           | "Zainab"    | :bun       | :bare    | "It's for twins, so you see the difficulty."
  felix            | "Felix"     | :crop      | :bare    | "The dealer swore that it was one of a kind."
  greta            | "Greta"     | :bob       | :brim    | "I have two weddings to go to in June."
  idris            | "Idris"     | :beard     | :bare    | "It looks so lonely on the piano."
  noor             | "Noor"      | :bob       | :beret   | "I'm taking up juggling."
  lucian           | "Lucian"    | :curls     | :bare    | "You simply don't see work like this any more."
  hana             | "Hana"      | :bun       | :bare    | "It's just the thing for the café window, and we have two windows."
  otto             | "Otto"      | :beard     | :brim    | "I haggled for a good ten minutes over this."
  amara            | "Amara"     | :curls     | :bare    | "It spoke to me from the back of a van."
  jun              | "Jun"       | :crop      | :beret   | "One bookend is no use to anybody."
  rosa             | "Rosa"      | :bob       | :brim    | "The grandchildren are coming, and they're bringing a ball."
  emeka            | "Emeka"     | :crop      | :bare    | "We're splitting everything down the middle, quite amicably."
  sigrid           | "Sigrid"    | :bun       | :bare    | "I keep a spare of everything."
  mateo            | "Mateo"     | :beard     | :bare    | "I live on a boat, where things fall over."
  wren             | "Wren"      | :bob       | :bare    | "I've promised it to two different aunts."
  cyril            | "Cyril"     | :crop      | :brim    | "I'm told that it's a very important piece."
}

pub fn customer_at(seed: u32, arrival: Size) -> Customer {
  Customer.all[(Int(seed) + arrival) % Customer.all.size]
}

const requests: List<Text> = [
  "Could you make one just like it?",
  "I'd like another, just the same.",
  "Can you make me its twin?",
]

const thanks: List<Text> = [
  "Oh, that's the very one!",
  "I'd never tell them apart.",
  "Lovely. I'll carry it with both hands.",
  "Just as I remember it.",
  "It has character. Thank you!",
  "Splendid. Keep the change.",
  "You have an eye, you know.",
]

pub const back_again = "I'm back, as promised, and I'd still love one just like it."
pub const cannot_come_back = "I'm sorry, I can't come back today."

pub fn Customer.request(self) -> Text { "{@story} {requests[Int(self) % requests.size]}" }
pub fn Customer.farewell(self) -> Text { thanks[Int(self) % thanks.size] }

test "nobody comes twice in a full morning" (seed: u32) {
  expect Set.of(List.filled_by(24, turn => customer_at(seed, turn))).size == 24
}
