// `taxis ask`, which prints the trips between two ranks.
part of main

fn ask_as_usual(path: Path, from: Str, to: Str) -> u8 {
  // All that's printed is the answer for the two ranks that the rider named.
  claim before Console.print(text) {
    any Source.excerpt returned part {
      part.joins(from, to)
        and part.origin() != part.destination
        and text == report.answer(part, query.choices(part))
    }
  }

  claim if succeeds { Console.print.calls.size == 1 }
  claim if succeeds {
    any query.choices returned found {
      result == if found.trips.size == 0 { 1 } else { 0 }
    }
  }

  part = Source.open(path).excerpt(from, to, :patterns)
  check_ends_differ(part)
  choices = query.choices(part)
  Console.print(report.answer(part, choices))
  if choices.trips.is_empty() { exit_no_trip } else { 0 }
}

fn check_ends_differ(part: Excerpt) {
  if part.origin() == part.destination {
    fail Refusal { message: "you're already at {part.city.ranks[part.destination]}" }
  }
}

// Answers a question that has closures, taxis that are leaving, or both.
fn ask_in_conditions(path: Path, from: Str, to: Str, given: Conditions) -> u8 {
  claim never uses files except [files.read]

  // All that's printed is the advice for the rider's two ranks, given all that the options name.
  // Its routes are the file's, but for the waits of the taxis that are leaving.
  claim before Console.print(text) {
    any advice.for_conditions(now, closed) returned found {
      now.part.joins(from, to)
        and now.part.origin() != now.part.destination
        and given.are_in(closed)
        and now.leaving == given.leaving
        and now.all_leave()
        and (any Source.excerpt returned whole { now.as_packed == whole })
        and text == report.advice(now.part, found)
    }
  }

  claim if succeeds { Console.print.calls.size == 1 }
  claim if succeeds {
    any advice.for_conditions returned found {
      result == if found.trips().size == 0 { 1 } else { 0 }
    }
  }

  now = ExcerptNow.new(Source.open(path).excerpt(from, to, :whole_city), given.leaving)

  // The rider hears of a slip in a closure ahead of one in `--leaving-now`. But closures pick from
  // the routes as they are now, so the waits had to go first, and their names are checked last.
  check_ends_differ(now.part)
  closed = closures_in(now.part.city, given)
  now.check_names()

  found = advice.for_conditions(now, closed)
  Console.print(report.advice(now.part, found))
  if found.trips().is_empty() { exit_no_trip } else { 0 }
}

fn closures_in(city: Network, given: Conditions) -> Closures {
  claim if succeeds { result.city == city and given.are_in(result) }

  // No notice is passed over, and a mistake in one stops the question.
  claim if succeeds { read_notice.calls.size == given.notices.size }
  claim if succeeds { read_notice never failed }

  var closed = Closures.new(city)
  for done, name in given.ranks {
    invariant closed.city == city
      and every each in given.ranks[..done] { closed.given.has(:rank(each)) }

    closed.add(:rank(name))
  }

  spec ranks = closed.given
  for done, name in given.routes {
    invariant closed.city == city and ranks.is_prefix_of(closed.given)
    invariant every each in given.routes[..done] {
      closed.given.has(:routes(Filter { name: each }))
    }

    closed.add(:routes(Filter { name }))
  }

  spec options = closed.given
  for done, file in given.notices {
    invariant closed.city == city and options.is_prefix_of(closed.given)
    invariant read_notice.calls.size == done

    read_notice(file.path(), edit closed)
  }

  closed
}

spec fn Conditions.are_in(self, closed: Closures) -> Bool {
  (every name in @ranks { closed.given.has(:rank(name)) })
    and every name in @routes { closed.given.has(:routes(Filter { name })) }
}

fn read_notice(path: Path, edit closed: Closures) {
  file = io.read(path)
  notice.read(file, edit closed) catch failure {
    mistake = match failure {
      csv_rows.BadLine(bad) => report.bad_csv(bad)
      notice.BadLine(bad) => report.bad_notice(bad)
    }

    fail Refusal { message: "\"{path.display()}\": {mistake}" }
  }
}
