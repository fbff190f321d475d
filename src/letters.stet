// What a room has to tell its players. The server takes these letters after each change.
part of room

// Traffic is news of someone coming or going, and talk is a rival's remark. Others can keep
// causing either.
pub type LetterKind = news | traffic | talk

pub data Letter { client: ClientId, text: Text, kind: LetterKind }

// Every letter is addressed here. A station that has no connection gets none.
fn Room.tell(edit self, station: Int, text: Str, kind: LetterKind = :news) {
  if @seats[station].client is some(client) { @letters.push(Letter { client, text, kind }) }
}

fn Room.tell_each(edit self, stations: [Int], text: Str, kind: LetterKind = :news) {
  claim @letters == old @letters + letters_to(@seats, stations, text, kind)
  claim if (old self).writes_only_aboard() { @writes_only_aboard() }

  for done, station in stations {
    invariant @letters == old @letters + letters_to(@seats, stations[..done], text, kind)

    @tell(station, text, kind)
  }
}

// Returns what the room has had to say since this was last called.
pub fn Room.take_letters(edit self) -> List<Letter> { replace(edit @letters, []) }

// ---- The terms of the claims, which stay apart from the code that they check ----

spec fn Room.writes_only_aboard(self) -> Bool {
  every letter in @letters { @is_aboard(letter.client) }
}

spec fn letters_to(seats: [Seat], stations: [Int], text: Str, kind: LetterKind) -> List<Letter> {
  stations.filter_map(station => Letter { client: try seats[station].client, text, kind })
}
