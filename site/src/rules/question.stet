// What the keeper is asked before anyone goes free, whether from a tray, a cage or a jar.
import ./insect { Insect }

pub data Named { insect: Insect, name: Text }

// Time and other tabs go on while a question is open, so it notes how things stood when it was
// asked. The move that takes the yes decides whether that's out of date.
pub data Question { freed: List<Named>, game_id: Int, shelved: List<Insect> }

pub fn Question.names(self) -> List<Text> { @freed.map(named => named.name) }
