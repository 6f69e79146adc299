// Test tiles, each of which was fired with a single hold. Everyone shares them.
import calls { Edit, Seen }
import server/backend { Tx, User }
import ./access
import ./account
import ./state { State, max_tiles_each }

pub type Report = state.Report

// A tile as someone saw it when they chose to remove it.
pub data Tile { id: Text, report: Report }

pub data ListedTile {
  tile: Tile,
  author: Text,
  reported_at: Moment,
  may_correct: Bool,
  may_remove: Bool,
}

export query list(user: User, db: State, recipe_id: Text) -> List<ListedTile> {
  // The chart's dots come from this list, and it's the same whoever asks.
  claim succeeds and result.size == db.own_tiles(recipe_id).size
  claim succeeds and every i, (id, saved) in db.own_tiles(recipe_id) {
    result[i].tile.id == id and result[i].tile.report == saved.report
  }

  access.tiles_of(db, recipe_id).map(((id, saved)) => ListedTile {
    tile: Tile { id, report: saved.report },
    author: account.name_of(db, saved.author_id),
    reported_at: saved.reported_at,
    may_correct: access.tile_refusal(user, saved, :correct) is none,
    may_remove: access.tile_refusal(user, saved, :remove) is none,
  })
}

// The potter says which ingredients they saw, since their form may have been open since an earlier
// release, in which a host could change them.
export mutation add(
  user: User,
  edit db: State,
  edit tx: Tx,
  recipe_id: Text,
  ingredients: Seen<Text>,
  report: Report,
) -> Text {
  claim succeeds
    == (db.recipes.row(recipe_id)?.details.ingredients == ingredients.value
      and old db.tiles_by(user.id, recipe_id) < 1_000)
  claim if succeeds {
    db.tiles.row(result) is some(added) and added.recipe_id == recipe_id and added.report == report
  }

  claim if succeeds { db.tiles.differs_only_at(old db.tiles, result) }

  ingredients.check_unchanged(
    access.recipe(db, recipe_id).details.ingredients,
    message: "The ingredients have just changed. Check that they're the ones that you tested.",
  )

  if db.tiles_by(user.id, recipe_id) >= max_tiles_each {
    fail calls.invalid(
      "You've reached the limit of {max_tiles_each.with_commas()} tiles for one recipe."
    )
  }

  id = tx.new_id()
  db.tiles.insert(id, state.Tile { recipe_id, author_id: user.id, reported_at: tx.now, report })
  id
}

export mutation correct(user: User, edit db: State, id: Text, report: Edit<Report>) -> Report {
  claim if succeeds {
    db.tiles.row(id)?.report == result and db.tiles.differs_only_at(old db.tiles, id)
  }

  var saved = access.tile(db, user, id, :correct)
  saved.report = report.over(saved.report)
  db.tiles.put(id, saved)
  saved.report
}

export mutation remove(user: User, edit db: State, seen: Seen<Tile>) {
  claim if succeeds {
    (old db.tiles).row(seen.value.id)?.report == seen.value.report
  }

  claim if succeeds {
    not db.tiles.has(seen.value.id) and db.tiles.differs_only_at(old db.tiles, seen.value.id)
  }

  id = seen.value.id
  saved = access.tile(db, user, id, :remove)
  seen.check_unchanged(Tile { id, report: saved.report })
  db.tiles.remove(id)
}
