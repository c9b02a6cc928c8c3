// What the answer of `fitter.fit` says about each signal.
part of choice

proof fn best_fit_omits_the_crowded_out(
  parts: [List<Measurement>],
  measurements: [Measurement],
  settings: Settings,
) {
  spec sent = parts.flat_map(part => part)
  spec priority = settings.priority

  require are_in_order(measurements),
    fitter.is_best_fit(parts, measurements, settings.radio, priority)

  claim are_in_order(sent) and not sent.is_empty()
  claim fitter.is_within_limits(parts, settings.radio) and fitter.fits(sent, settings.radio)
  claim every each: Measurement {
    sent.has(each)
      == (measurements.has(each) and not is_crowded_out(each.cell.signal, measurements, settings))
  }

  claim every signal: Signal {
    is_crowded_out(signal, measurements, settings)
      == (has_signal(measurements, signal) and not has_signal(sent, signal))
  }

  claim is_top_of(sent, measurements, priority)

  prove every cutoff: Int {
    every each in sent {
      if sent == fitter.ranked_above(cutoff, measurements, priority) {
        fitter.fits(
          fitter.ranked_above(rank_of(each.cell.signal, priority) + 1, measurements, priority),
          settings.radio,
        )
      }
    }
  } by {
    better_signals_fit(rank_of(each.cell.signal, priority) + 1, cutoff, measurements, settings)
  }
}

proof fn better_signals_fit(low: Int, high: Int, measurements: [Measurement], settings: Settings) {
  spec fewer = fitter.ranked_above(low, measurements, settings.priority)
  spec more = fitter.ranked_above(high, measurements, settings.priority)

  require low <= high, fitter.fits(more, settings.radio)

  claim fitter.fits(fewer, settings.radio)

  filter_twice(
    measurements,
    each => rank_of(each.cell.signal, settings.priority) < high,
    each => rank_of(each.cell.signal, settings.priority) < low,
  )
  fitter.fewer_still_fit(
    more,
    each => rank_of(each.cell.signal, settings.priority) < low,
    settings.radio,
  )
}

proof fn filter_twice<T: Exact>(items: [T], wide: fn(T) -> Bool, narrow: fn(T) -> Bool) {
  require every item in items { wide(item) or not narrow(item) }
  claim identical(items.filter(wide).filter(narrow), items.filter(narrow))
}

proof fn nothing_fits(best: Signal, measurements: [Measurement], settings: Settings) {
  spec alone = measurements.filter(each => each.cell.signal == best)

  require are_in_order(measurements), is_best(best, measurements, settings.priority)
  require fitter.best_signal_is_too_large(measurements, settings.radio, settings.priority)

  claim alone.size > fitter.satellites_that_fit(settings.radio)
  claim every signal: Signal {
    is_crowded_out(signal, measurements, settings)
      == (has_signal(measurements, signal) and signal != best)
  }

  cutoff = rank_of(best, settings.priority) + 1
  filter_same(
    measurements,
    each => each.cell.signal == best,
    each => rank_of(each.cell.signal, settings.priority) < cutoff,
  )
  prove alone == fitter.ranked_above(cutoff, measurements, settings.priority)
  fitter.one_signal_fits(alone, settings.radio)
}

proof fn no_more_satellites_fit(radio: fitter.Radio) {
  claim every count: Int {
    if count >= fitter.satellites_that_fit(radio) { carries_at_most(count, radio) }
  }

  prove every more: List<Measurement> {
    if are_in_order(more) and measurement.share_a_signal(more) and fitter.fits(more, radio) {
      more.size <= fitter.satellites_that_fit(radio)
    }
  } by {
    fitter.one_signal_fits(more, radio)
  }
}

// All that's below a crowded-out signal is crowded out too, so it doesn't matter if that's waiting.
proof fn only_what_fits_holds_back(
  signal: Signal,
  fitting: [Measurement],
  measurements: [Measurement],
  settings: Settings,
  waiting: [Signal],
) {
  spec priority = settings.priority

  require is_top_of(fitting, measurements, priority)
  require has_signal(fitting, signal)
    == (has_signal(measurements, signal) and not is_crowded_out(signal, measurements, settings))

  claim is_held(signal, measurements, settings, waiting)
    == (has_signal(fitting, signal) and any other: Signal {
      holds_back(other, fitting, priority, waiting)
        and rank_of(other, priority) <= rank_of(signal, priority)
    })
}

// Whether `top` has all of the measurements above some priority, and nothing else.
spec fn is_top_of(top: [Measurement], measurements: [Measurement], priority: [Signal]) -> Bool {
  every kept in top {
    measurements.has(kept) and every each in measurements {
      if rank_of(each.cell.signal, priority) <= rank_of(kept.cell.signal, priority) {
        top.has(each)
      }
    }
  }
}

pub proof fn waiting_signal_stays_out(
  chosen: Choice,
  signal: Signal,
  measurements: [Measurement],
  settings: Settings,
) {
  require chosen.is_sound(measurements, settings)
  claim every recent: Recent {
    if chosen.heeds(recent, measurements, settings) and recent.waiting.has(signal) {
      not has_signal(chosen.sent(), signal) or is_best(signal, measurements, settings.priority)
    }
  }
}
