// Where this run's game is kept, if anywhere.
import settings
import ./app { App }
import ./save_file { SaveFile, Trouble }

// Practice isn't meant to be saved. A game that has nowhere to go is, so its saves fail.
pub type Keeper = practice | nowhere | file(SaveFile)

// Keeps the game under XDG_STATE_HOME, or else under HOME. The file is named whole, and not as a
// name in its folder, so that it may be a link: package.stet lists these same two paths.
pub fn Keeper.usual() -> Keeper {
  if settings.path("XDG_STATE_HOME/gather/game") is some(path) {
    :file(SaveFile.new(path, own_folder: settings.path("XDG_STATE_HOME/gather")))
  } else if settings.path("HOME/.local/state/gather/game") is some(path) {
    :file(SaveFile.new(path, own_folder: settings.path("HOME/.local/state/gather")))
  } else {
    :nowhere
  }
}

// Returns the saved game, if there is one.
pub fn Keeper.open(edit self) -> App? {
  if edit self is :file(file) { file.open() } else { none }
}

// Returns why the game isn't saved, or none if all is well.
pub fn Keeper.save(edit self, contents: [u8]) -> Trouble? {
  match edit self {
    :practice => none
    :nowhere => Trouble { message: "neither XDG_STATE_HOME nor HOME is set" }
    :file(file) => {
      file.save(contents) catch trouble { return trouble }
      none
    }
  }
}
