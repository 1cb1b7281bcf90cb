// The game that's being played.
import ./rules/chapters { Chapter }
import ./rules/game { Game }

pub var game = Game(:first_pot)

pub fn open(chapter: Chapter) { @game = Game(chapter) }
