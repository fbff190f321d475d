// The terms of Room's claims about who gets aboard, which keep a private game and its code private.
part of room

spec fn Room.is_aboard(self, client: ClientId) -> Bool {
  any seat in @seats { seat.client == client }
}

spec fn lets_in_only(before: Room, after: Room, newcomer: ClientId?) -> Bool {
  every seat in after.seats {
    if seat.client is some(client) { before.is_aboard(client) or newcomer == client }
  }
}

spec fn Room.writes_only_aboard(self) -> Bool {
  every letter in @letters { @is_aboard(letter.client) }
}
