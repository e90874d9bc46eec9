// Finds the tiles that are worth loading for some views.

import ./cover { View, cover_view }
import ./grid { Tile }
import ./store { Store }

// Returns the useful tiles, most useful first. A Set keeps each where it's first added.
pub fn useful_tiles<T: Owned, n>(store: Store<T, n>, views: [View<n>]) -> Set<Tile<n>> {
  require every view in views { store.grid.has_level(view.level) }

  var useful = Set<Tile<n>>()
  for view in views { useful.extend(cover_view(store, view).fetch) }
  useful
}
