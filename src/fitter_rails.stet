// Takes a wheel to every rail of the rack, either to measure each pairing or just to judge it.
part of fitter

// What's wanted of each pairing: its measures, or the bits of its faults.
type Question = widths | faults(Limits)

// For each of the rack's rails, the latest answer to each question.
pub data Answers { widths: List<Widths>, faults: List<u8> }

pub fn Answers.new(rack: Rack) -> Answers {
  rails = rack.rails.size
  Answers { widths: List.filled(rails, Widths {}), faults: List.filled(rails, 0) }
}

// Sets answers.widths[r] to how the wheel fits the rack's rail r.
pub fn Fitter.measure(edit self, wheel: Profile, rack: Rack, edit answers: Answers) {
  // No rail is left out, and each has the answer that was worked out for it.
  claim every r in 0..rack.rails.size { is_measured(answers.widths, r) }

  // Those answers are for this wheel, at every shift.
  claim before Fitter.measure_bundle(fitter, _) { fitter.is_trying(wheel, rack, old @stance.sweep) }
  claim before Fitter.measure_alone(fitter, _, _, _) {
    fitter.is_trying(wheel, rack, old @stance.sweep)
  }

  claim @stance.sweep == old @stance.sweep

  @try_every_rail(wheel, rack, :widths, edit answers)
}

// Sets answers.faults[r] to the bits of the wheel's faults on the rack's rail r.
pub fn Fitter.judge(edit self, wheel: Profile, rack: Rack, limits: Limits, edit answers: Answers) {
  // No rail is left out, and each has the answer that was worked out for it.
  claim every r in 0..rack.rails.size { is_judged(answers.faults, limits, r) }

  // Those answers are for this wheel, at every shift.
  claim before Fitter.judge_bundle(fitter, _, _) {
    fitter.is_trying(wheel, rack, old @stance.sweep)
  }

  claim before Fitter.measure_alone(fitter, _, _, _) {
    fitter.is_trying(wheel, rack, old @stance.sweep)
  }

  claim @stance.sweep == old @stance.sweep

  @lowering.remember_blocks(rack.blocks())
  @try_every_rail(wheel, rack, :faults(limits), edit answers)
}

// Settles the wheel on one bundle after another, and then takes the rails that are in none.
fn Fitter.try_every_rail(
  edit self,
  wheel: Profile,
  rack: Rack,
  question: Question,
  edit answers: Answers,
) {
  claim every r in 0..rack.rails.size { is_answered(answers, question, r) }
  claim @stance.sweep == old @stance.sweep

  @stance.place(wheel, rack)
  for b, bundle in rack.bundles {
    invariant @is_trying(wheel, rack, old @stance.sweep)
    invariant every r in 0..rack.rails.size {
      not is_in(rack.bundles[..b], r) or is_answered(answers, question, r)
    }

    if @lowering.settle(@stance, bundle) {
      @answer_together(bundle, question, edit answers)
    } else {
      @answer_one_by_one(wheel, rack, bundle.rails, question, edit answers)
    }
  }

  @answer_one_by_one(wheel, rack, rack.loose, question, edit answers)
  proof every_rail_has_a_place(rack)
}

// Answers for all of a bundle's rails at once, each from its own lane.
inline fn Fitter.answer_together(
  edit self,
  bundle: Bundle,
  question: Question,
  edit answers: Answers,
) {
  proved require @rests_on(bundle)
  claim every r in bundle.rails { is_answered(answers, question, r) }
  claim differ_only_at(bundle.rails, old answers, answers)

  match question {
    :widths => {
      found = @measure_bundle(bundle)
      for k, r in bundle.rails { answers.widths[r] = found.in_lane(k) }
    }
    :faults(limits) => {
      found = @judge_bundle(bundle, Thresholds(limits))
      for k, r in bundle.rails { answers.faults[r] = u8.wrap(found[k]) }
    }
  }
}

// This is for the rails that are loose, or in a bundle that couldn't be settled.
fn Fitter.answer_one_by_one(
  edit self,
  wheel: Profile,
  rack: Rack,
  rails: [Size],
  question: Question,
  edit answers: Answers,
) {
  proved require identical(@stance.wheel, wheel), identical(@stance.rack, rack)
  claim every r in rails { is_answered(answers, question, r) }
  claim differ_only_at(rails, old answers, answers)

  for k, r in rails {
    invariant every done in rails[..k] { is_answered(answers, question, done) }

    fit = @measure_alone(wheel, rack, r)
    match question {
      :widths => answers.widths[r] = Widths.of(fit)
      :faults(limits) => answers.faults[r] = fit.faults(limits).bits()
    }
  }
}

fn Fitter.measure_alone(self, wheel: Profile, rack: Rack, r: Size) -> Fit {
  proved require identical(@stance.wheel, wheel), identical(@stance.rack, rack)
  claim result == @stance.sweep.measure(wheel, rack.rails[r].cells)

  @stance.sweep.measure(wheel, rack.rails[r].unpack())
}

spec fn is_answered(answers: Answers, question: Question, r: Int) -> Bool {
  match question {
    :widths => is_measured(answers.widths, r)
    :faults(limits) => is_judged(answers.faults, limits, r)
  }
}

// Whether widths[r] came from the lane that has rail r, or from measuring that rail alone.
spec fn is_measured(widths: [Widths], r: Int) -> Bool {
  0 <= r < widths.size
    and ((any Fitter.measure_bundle(_, bundle) returned found {
      any k in 0..min(bundle.rails.size, lane_count) {
        bundle.rails[k] == r and widths[r] == found.in_lane(k)
      }
    })
      or any Fitter.measure_alone(_, _, _, rail) returned found {
        rail == r and widths[r] == Widths.of(found)
      })
}

// Whether faults[r] came from the lane that has rail r, or from measuring that rail alone.
spec fn is_judged(faults: [u8], limits: Limits, r: Int) -> Bool {
  0 <= r < faults.size
    and ((any Fitter.judge_bundle(_, bundle, _) returned found {
      any k in 0..min(bundle.rails.size, lane_count) {
        bundle.rails[k] == r and faults[r] == u8.wrap(found[k])
      }
    })
      or any Fitter.measure_alone(_, _, _, rail) returned found {
        rail == r and faults[r] == found.faults(limits).bits()
      })
}

spec fn is_in(bundles: [Bundle], r: Int) -> Bool {
  any bundle in bundles { bundle.rails.has(r) }
}

spec fn Fitter.is_trying(self, wheel: Profile, rack: Rack, sweep: Sweep) -> Bool {
  @stance.is_placed()
    and identical(@stance.wheel, wheel)
    and identical(@stance.rack, rack)
    and @stance.sweep == sweep
}

// Whether every other rail's answers are as they were.
spec fn differ_only_at(rails: [Size], before: Answers, after: Answers) -> Bool {
  every r: Size {
    rails.has(r)
      or (after.widths.get(r) == before.widths.get(r)
        and after.faults.get(r) == before.faults.get(r))
  }
}
