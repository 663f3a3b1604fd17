// Where this run's game is kept, if anywhere.
import ./app { App }
import ./save_file { SaveFile, Trouble }
import ./save_format

pub type Keeper = practice | nowhere | file(SaveFile)

// Returns the saved game, if there is one.
pub fn Keeper.open(edit self) -> App? {
  if edit self is :file(file) { file.open() } else { none }
}

// Returns why the game isn't saved, or none if all is well.
pub fn Keeper.save(edit self, state: App) -> Trouble? {
  match edit self {
    :practice => none
    :nowhere => Trouble { message: "neither XDG_STATE_HOME nor HOME is set" }
    :file(file) => {
      file.save(save_format.encode(state)) catch trouble { return trouble }
      none
    }
  }
}
