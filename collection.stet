// The steps of a collection. It marks the slots that survive, and then sweeps the others away or
// hands them back. Asking what would go takes just the first step.

part of rangegc

// Collects within a span, or else the whole model, and returns what it frees.
inline fn Collector.hand_back(edit self, within: Reference<K>?) -> Collected<K, V> {
  Trace { reached, scanned, .. } = @mark(within)
  objects = @take_out(Sweep.new(reached))
  Collected { summary: Summary { kept: @count(), freed: objects.size, scanned }, objects }
}

// Starts a collection, by finding the slots that survive it.
fn Collector.mark(edit self, within: Reference<K>?) -> Trace {
  claim identical(@roots, old @roots)
    and identical(@objects.keys, old @objects.keys)
    and identical(@objects.values, old @objects.values)
  claim result.reached.size == @count()
  claim every slot, stored in @objects.keys.list {
    result.reached.flags[slot] == (old self).reaches_from(stored.key, Start { within })
  }

  claim result.scanned == result.reached.flags.count(flag => flag)
  claim if within is none { result.scanned == (old self).count_reached() }

  spec before = self
  @objects.sort()
  var guesses = @guesses.take()
  proof before.keeps_reaching(self, Start { within }, Start { within })
  proof @keeps_reaching(before, Start { within }, Start { within })
  found = @objects.with_view(view => @trace(view, Roots.all(@roots), within, edit guesses))
  @guesses = guesses
  found
}

// Finds the slots that the roots reach. Given a span, it also finds those outside it, and all that
// they reach.
fn Collector.trace(
  self,
  view: View<K, Object<K, V>>,
  starts: Roots<K>,
  within: Reference<K>?,
  edit guesses: List<Guesses>,
) -> Trace {
  spec start = Start { closing: starts.closing, within }
  proved require @has_objects_of(view) and identical(starts.open, @roots)
  claim result.reached.size == @count()
  claim every slot, stored in @objects.keys.list {
    result.reached.flags[slot] == @reaches_from(stored.key, start)
  }

  claim result.scanned == result.reached.flags.count(flag => flag)

  spec live = @objects.keys.list.map(stored => @reaches_from(stored.key, start))
  prove every key: K { @reaches_from(key, start) == @is_one_step_on(key, start) } by {
    @reaches_by_a_step(key, start)
  }

  found = tracer.trace(view, starts, within, edit guesses, proof_only(live))

  // The trace stays inside the live slots, and being self-contained, it has all of them.
  proof @self_contained_have_reached(found.reached.flags, start)
  found
}

// Carries out a sweep, and drops the objects that it takes out.
fn Collector.sweep(edit self, sweep: Sweep) {
  require sweep.kept.size == @count()
  claim identical(@roots, old @roots) and @count() == sweep.size
  claim every key: K { not @has(key) or identical(@get(key), (old self).get(key)) }
  claim every slot, stored in old @objects.keys.list { @has(stored.key) == sweep.kept.flags[slot] }

  // The references can be freed while another core removes the keys. The values can't, since one
  // may have a cleanup that waits.
  var garbage = sweep.freed.map(slot => {
    invariant every other in 0..@count() {
      not sweep.kept.flags[other] or identical(@objects.values[other], (old @objects.values)[other])
    }

    @objects.value_in(slot).references.take()
  })

  proof sweep.origins_are_kept()
  @objects.sweep(sweep, () => garbage.clear())
  sweep.apply(edit @guesses)
}

// Carries out a sweep, and returns the keys and objects that it takes out, in key order.
fn Collector.take_out(edit self, sweep: Sweep) -> List<(K, Object<K, V>)> {
  require sweep.kept.size == @count()
  claim identical(@roots, old @roots) and @count() == sweep.size and result.size == sweep.freed.size
  claim every key: K { not @has(key) or identical(@get(key), (old self).get(key)) }
  claim every slot, stored in old @objects.keys.list { @has(stored.key) == sweep.kept.flags[slot] }
  claim are_pairs_of(result, old @objects.keys.list, old @objects.values, sweep.kept.flags)
  claim every j in 0..result.size {
    every i in 0..j { result[i].0 < result[j].0 }
  }

  proof sweep.origins_are_kept()
  sweep.apply(edit @guesses)
  @objects.take_out(sweep)
}

// Returns the keys that a trace doesn't reach, in key order.
fn Collector.unreached(self, view: View<K, Object<K, V>>, starts: Roots<K>) -> List<K> {
  proved require @has_objects_of(view) and identical(starts.open, @roots)
  claim every key: K {
    result.has(key) == (@has(key) and not @reaches_without(key, starts.closing))
  }

  claim every j in 0..result.size {
    every i in 0..j { result[i] < result[j] }
  }

  var guesses = copy @guesses
  reached = @trace(view, starts, none, edit guesses).reached
  view.order.unmarked(reached, view.keys.list).map(slot => copy view.keys.at(slot))
}
