// The application that runs on a controller.
import ./group { Id, Word }
import ./node { Input }

pub type Effect = send(to: Id, word: Word) | act(Word)

// The same inputs, in the same order, have to give the same effects.
pub trait Program { react(edit self, input: Input) -> List<Effect> }
