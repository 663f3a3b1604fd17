// What outlasts a maze: the levels that are open, and the best result of each.
import bytes { Bytes }
import ./game { Finish, Game }
import ./levels { Level }

pub type Progress { pub readonly furthest: Level, pub readonly best: Map<Level, Finish> }
  // Every result is in the list of levels, and so is the level that it unlocked.
  claim every level, _ in @best { level < @furthest }

pub Progress is Bytes

// No level has closed, and no level's best result has gone or got worse.
pub spec fn Progress.keeps(self, before: Progress) -> Bool {
  @furthest >= before.furthest and every level, was in before.best {
    @best.get(level) is some(now)
      and now.stars >= was.stars
      and (now.stars > was.stars or now.to_beat - now.moves >= was.to_beat - was.moves)
  }
}

pub fn Progress.new(first: Level) -> Progress {
  claim result.furthest == first and result.best.is_empty()

  Progress { furthest: first, best: Map() }
}

// Does nothing unless the game is finished.
pub fn Progress.record(edit self, level: Level, played: Game) {
  spec before = old self
  claim @keeps(before)
  claim if played.finish() is some(finish) {
    @furthest == max(before.furthest, level + 1)
      and @best.get(level) == some(better_of(before.best.get(level), finish))
  } else {
    identical(self, before)
  }

  claim every other: Level { other == level or @best.get(other) == before.best.get(other) }

  finish = played.finish() else return
  @furthest = max(@furthest, level + 1)
  if @best.get(level) is some(earlier) and rank(earlier) >= rank(finish) { return }
  @best[level] = finish
}

fn rank(finish: Finish) -> (Int, Int) { (finish.stars, finish.to_beat - finish.moves) }

// More stars win, then the larger count minus moves. A tie keeps the earlier one.
pub spec fn better_of(earlier: Finish?, later: Finish) -> Finish {
  kept = earlier else return later
  if later.stars != kept.stars {
    return if later.stars > kept.stars { later } else { kept }
  }

  if later.to_beat - later.moves > kept.to_beat - kept.moves { later } else { kept }
}

pub fn Progress.total_stars(self) -> Int { @best.values().sum(finish => finish.stars) }
