// The final lists.
import ./photo { Outcome }

pub data Lists {
  delivered: List<Text> = [],
  doubtful: List<Text> = [],
  missing: List<Text> = [],
  retry: List<Text> = [],  // the doubtful and the missing, in the order that they were requested
}

spec fn times_in(names: [Text], name: Text) -> Int { names.count(each => each == name) }

spec fn times_listed(lists: Lists, name: Text) -> Int {
  times_in(lists.delivered, name) + times_in(lists.doubtful, name) + times_in(lists.missing, name)
}

// The names after the first `requested_count` are earlier runs', and are listed only if they've
// been lost.
pub fn Lists.of(names: [Text], outcomes: [Outcome], requested_count: Size) -> Lists {
  require outcomes.size == names.size

  // A name is in the three lists no more often than it was given, which is once or never.
  claim every name: Text { times_listed(result, name) <= times_in(names, name) }
  claim every name: Text {
    times_in(result.retry, name) == times_listed(result, name) - times_in(result.delivered, name)
  }

  claim every at, name in names {
    match outcomes[at] {
      :delivered => result.delivered.has(name) or at >= requested_count
      :doubtful(_) => result.doubtful.has(name)
      :missing => result.missing.has(name)
    }
  }

  var lists = Lists {}
  for at, name in names {
    match outcomes[at] {
      :delivered => if at < requested_count { lists.delivered.push(name) }
      :doubtful(_) => lists.doubtful.push(name)
      :missing => lists.missing.push(name)
    }

    if outcomes[at] is not :delivered { lists.retry.push(name) }
  }

  lists
}

// Returns each list's file name and contents.
pub fn Lists.files(self) -> List<(Text, Text)> {
  [
    ("delivered.txt", as_lines(@delivered)),
    ("doubtful.txt", as_lines(@doubtful)),
    ("missing.txt", as_lines(@missing)),
    ("retry.txt", as_lines(@retry)),
  ]
}

pub fn as_lines(names: [Text]) -> Text { names.map(name => "{name}\n").join("") }

pub fn Lists.summary(self) -> Text {
  "{@delivered.size} delivered, {@doubtful.size} doubtful, {@missing.size} missing"
}
