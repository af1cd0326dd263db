// A finished show, with its actions in the order that continuous play runs them.

import ./show { Link, Place, Recall, Show }

type Entry { place: Place, link: Link }

internal type Timeline { internal readonly show: Show, entries: List<Entry> }
  claim every entry in @entries {
    @show.is_attached(entry.link.cue, entry.link.scope)
      and entry.place == @show.place_of(entry.link)
  }
  claim every link in @show.links {
    any entry in @entries { entry.link == link }
  }
  claim every j in 0..@entries.size {
    every i in 0..j { @entries[i].place < @entries[j].place }
  }

internal fn Timeline.new(take show: Show) -> Timeline {
  claim identical(result.show, old show)

  var entries = show.links.map(link => Entry { place: show.place_of(link), link })
  entries.sort_by(entry => entry.place)
  Timeline { show, entries }
}

// Returns the actions whose cues are after `from`, and at or before `to`, in the order that they
// run.
internal fn Timeline.due(self, from: Duration, to: Duration) -> List<Recall> {
  proved require from <= to

  claim @show.is_play(result, from, to)

  first = @entries.partition_point(entry => entry.place.0 <= from)
  end = @entries.partition_point(entry => entry.place.0 <= to)
  @entries[first..end].map(entry => Recall { scope: entry.link.scope, cue: entry.link.cue })
}
