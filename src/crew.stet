// The captains of one ship. Each method returns what the connected players are to be told.
import ./command { Name }
import ./game { max_captains }
import ./refusal { Refusal }

// Identifies a connection. An id is never used again.
pub type ClientId = Int

pub data Notice { to: ClientId, text: Text }

type Captain { name: Name, client: ClientId }

pub type Crew { ship: Name, captains: List<Captain> = [] }
  claim @captains.size <= max_captains

pub fn Crew.new(take ship: Name) -> Crew { Crew { ship } }

pub fn Crew.is_deserted(self) -> Bool { @captains.is_empty() }

pub fn Crew.join(edit self, client: ClientId, take name: Name) -> List<Notice> fails Refusal {
  if @captains.any(captain => captain.name == name) { fail Refusal.name_taken }
  if @captains.size >= max_captains { fail Refusal.crew_full }
  @captains.push(Captain { name, client })
  @tell_all("{name} joins the {@ship}. Captains: {@names().join(", ")}.\n")
}

pub fn Crew.leave(edit self, client: ClientId) -> List<Notice> {
  captain = @captains.remove(@seat_of(client))
  @tell_all("{captain.name} has left.\n")
}

pub fn Crew.say(self, client: ClientId, message: Str) -> List<Notice> {
  @tell_all("[radio] {@captains[@seat_of(client)].name}: {message}\n")
}

fn Crew.seat_of(self, client: ClientId) -> Size {
  @captains.find_where(captain => captain.client == client) else panic("the client isn't aboard")
}

fn Crew.names(self) -> List<Text> { @captains.map(captain => "{captain.name}") }

fn Crew.tell_all(self, text: Str) -> List<Notice> {
  @captains.map(captain => Notice { to: captain.client, text })
}
