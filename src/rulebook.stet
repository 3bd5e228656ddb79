// Holds the court's rules while the intake runs. They can change with no restart, since a restart
// would be an outage.
import error
import io
import settings
import ./court { Court }

pub shared port Rulebook = Shelf { court, replace }

pub type Shelf { current: Frozen<Court> }

pub fn Shelf.court(self) -> Frozen<Court> { @current }
pub fn Shelf.replace(edit self, take next: Frozen<Court>) { @current = next }

pub fn open(file: Path) -> Shelf { Shelf { current: read(file) } }

// Rules that can't be read are logged, and the last good ones stay in force.
pub fn keep_current(file: Path) {
  settings.on_reload([file], 2s, _ => read(file), next => Rulebook.replace(next))
}

fn read(file: Path) -> Frozen<Court> {
  text = io.read(file)
  Frozen.of(court.parse(text) catch e { fail error.other("{file.display()}: {e.reason}") })
}
