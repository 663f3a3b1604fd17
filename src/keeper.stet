// Where this run's game is kept, if anywhere.
import settings
import ./app { App }
import ./save_file { SaveFile, Trouble }

// Practice isn't meant to be saved. A game that has nowhere to go is, so its saves fail.
pub type Keeper = practice | nowhere | file(SaveFile)

// The usual file, for a run with no options. package.stet lists both of the places that it can be.
pub fn Keeper.usual() -> Keeper {
  folder = settings.path("XDG_STATE_HOME/gather")
    else settings.path("HOME/.local/state/gather")
    else return :nowhere
  :file(SaveFile.new("{folder}/game", own_folder: folder))
}

// Returns the saved game, if there is one.
pub fn Keeper.open(edit self) -> App? {
  if edit self is :file(file) { file.open() } else { none }
}

// Returns why the game isn't saved, or none if all is well.
pub fn Keeper.save(edit self, contents: [u8]) -> Trouble? {
  match edit self {
    :practice => none
    :nowhere => Trouble { message: "neither XDG_STATE_HOME nor HOME is set" }
    :file(file) => {
      file.save(contents) catch trouble { return trouble }
      none
    }
  }
}
