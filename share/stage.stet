// A round's terms are settled in setup, its scores are entered in play, and then it's finished.
pub type Stage = setup | in_play | finished
