import ../tests/model { Changes, Model, batch_of, expect_same }

// Importers and mergers take these steps, and others can act between any two. A number picks one of
// the publications or merges that are under way.
type Step =
  | publish(Changes)
  | prepare(Changes)
  | look_ahead(u8)
  | commit(u8)
  | start_merge
  | start_rewrite
  | carry_deletions(u8)
  | finish_job(u8)

type Pending { changes: Changes, version: Int, draft: Draft }

type World {
  catalog: Catalog = Catalog.new(MergePolicy { min_segments: 2, max_segments: 3 }),
  model: Model = Model.new(),
  pending: List<Pending> = [],
  merges: List<Merged> = [],
  ever_merged: Set<SegmentNumber> = Set(),
}

fn World.take_step(edit self, step: Step, version: Int) {
  match step {
    :publish(changes) => @commit(@prepare(changes, version))
    :prepare(changes) => @pending.push(@prepare(changes, version))
    :look_ahead(pick) => if not @pending.is_empty() {
      edit ready = @pending[Int(pick) % @pending.size]
      ready.draft.catch_up(batch_of(ready.changes, ready.version), @catalog.view())
      ready.draft.look_ahead(@catalog.view())
      expect ready.draft.is_current(@catalog.view())
    }
    :commit(pick) => if not @pending.is_empty() {
      ready = @pending.remove(Int(pick) % @pending.size)
      @commit(ready)
    }
    :start_merge => if @catalog.start_merge() is some(inputs) {
      @copy_segments(inputs)
    } else {
      counts = @merges.map(merged => merged.inputs.size)
      expect @catalog.backlog() == counts.filter(count => count > 1).sum()
    }
    :start_rewrite => if @catalog.start_rewrite() is some(inputs) { @copy_segments(inputs) }
    :carry_deletions(pick) => if not @merges.is_empty() {
      @merges[Int(pick) % @merges.size].carry_deletions(@catalog.busy)
    }
    :finish_job(pick) => if not @merges.is_empty() {
      var merged = @merges.remove(Int(pick) % @merges.size)
      @catalog.finish_job(edit merged)
    }
  }
}

fn World.copy_segments(edit self, inputs: [LiveSegment]) {
  for input in inputs { expect @ever_merged.add(input.number) }
  @merges.push(Merged.of(inputs))
}

fn World.prepare(self, changes: Changes, version: Int) -> Pending {
  Pending { changes, version, draft: Draft.of(batch_of(changes, version), @catalog.view()) }
}

fn World.commit(edit self, ready: Pending) {
  if not ready.draft.is_current(@catalog.view()) {
    expect ready.changes.any(change => change is :append(_, _))
    return @pending.push(ready)
  }

  @catalog.publish_all(ready.draft.layers)
  @model.apply(ready.changes, ready.version)
}

// Takes a view after each step, and checks them all at the end, so they have to be stable too.
fn play(steps: [Step]) -> World {
  var world = World {}, held = List<(View, Model)>()
  for version, step in steps {
    world.take_step(step, version)
    held.push((world.catalog.view(), world.model))
  }

  for (earlier, expected) in held { expect_same(earlier, expected) }
  world
}

// Publishes segments of two documents each, whose ids count up from 0.
fn pairs(count: Size) -> List<Step> {
  List.filled_by(count, n => :publish([:put(2 * n, [:tax]), :put(2 * n + 1, [:emissions])]))
}

test "in any order of steps, every view agrees with a plain map" (steps: List<Step>) {
  _ = play(pairs(6) + [:start_merge] + steps + [:finish_job(0), :finish_job(0)])
}

test "notes follow their cards, in any order of steps" (rounds: List<Step>) {
  notes = Step.prepare(List.filled_by(5, n => :append(2 * n + 1, [:carbon])))
  steps = rounds.flat_map(step => [step, :look_ahead(0)])
  _ = play(pairs(4) + [notes] + steps + [:commit(0)])
}

test "rewrites change no answer, in any order of steps" (steps: List<Step>) {
  // In each pair, the card with the odd id is the longer.
  deletions: Changes = [:delete(1), :delete(3), :delete(5), :delete(7)]
  opening = pairs(6) + [:publish(deletions), :start_rewrite, :start_rewrite]
  expect play(opening + steps + [:finish_job(0), :finish_job(0)]).ever_merged.size >= 2
}

test "what's deleted or revised during a merge doesn't come back" {
  world = play(pairs(2) + [:start_merge, :publish([:delete(0), :put(2, [])]), :finish_job(0)])
  expect world.catalog.view().count("tax") == 0 and world.catalog.view().segment_count() == 2
}

test "a deletion that comes after the merger's last look is carried too" {
  deletions: List<Step> = [:publish([:delete(0)]), :carry_deletions(0), :publish([:delete(2)])]
  world = play(pairs(2) + [:start_merge] + deletions + [:finish_job(0)])
  expect world.catalog.view().count("tax") == 0
}

test "a merge whose documents are all deleted meanwhile leaves nothing" {
  everything: Changes = [:delete(0), :delete(1), :delete(2), :delete(3)]
  world = play(pairs(2) + [:start_merge, :publish(everything), :finish_job(0)])
  expect world.catalog.view().segment_count() == 0
}

test "an importer finds an older version that a merge moved after it looked" {
  revision: List<Step> = [:prepare([:put(0, [])]), :look_ahead(0)]
  world = play(pairs(2) + revision + [:start_merge, :finish_job(0), :commit(0)])
  expect world.catalog.view().count("tax") == 1
}

test "two merges run side by side, and a third finds nothing to take" {
  world = play(pairs(6) + [:start_merge, :start_merge, :start_merge])
  expect world.merges.size == 2 and world.ever_merged.size == 6
}

test "deleted documents don't count as copying" {
  world = play(pairs(6) + [:publish([:delete(3), :delete(7), :delete(11)]), :start_merge])
  expect world.ever_merged == Set.of([1, 3, 5])
}
