// Adds a seat that the game has no station for, so that an index fails when time runs out.
pub fn damage(edit here: Room) { here.seats.push(Seat { name: "Ghost", key: "no key" }) }

pub fn replace_game(edit here: Room, take play: Game) { here.game = play }
