import ./grid { candidates }
import ./helpers { four_toy_day, grid_of }

const toys: List<Toy> = [:bear, :car, :duck, :frog]

fn on_remark(milo: Str) -> Verdict {
  remark = Remark { speaker: :milo, opinion: :prefers(:duck, :car) }
  judge_remark(remark, candidates(grid_of(toys, "c d b f", milo, "b b ? ?")))
}

// Only the speaker's own notes count.
test on_remark {
  "? ? ? ?"   => :open
  "d ? ? ?"   => :agrees
  "? ? ? d"   => :clashes
  "bd bd ? ?" => :agrees
  "cd cd ? ?" => :open
  "d ? f f"   => :open
  "c ? f f"   => :open
}

fn on_day(ada: Str, milo: Str, zoe: Str) -> Verdict {
  judge_division(four_toy_day(), candidates(grid_of(toys, ada, milo, zoe)))
}

test on_day {
  "b ? ? ?", "c ? ? ?", "? ? ? ?" => :open
  "b ? ? ?", "c ? ? ?", "d ? ? ?" => :agrees
  "b ? ? ?", "d ? ? ?", "? ? ? ?" => :clashes
  "? ? ? ?", "d ? ? ?", "? ? ? ?" => :open
  "b ? ? ?", "c ? ? ?", "d ? f f" => :open
}
