import ./samples { old_lathe, turn_to_40 }

// 80 m/min is 509 rpm at Ø50, the metal takes a feed of 0.4 mm, and 1,500 W is 143 mm a minute.
const first_cut = Cut { kind: :rough, before: 50_000, after: 46_000 }

fn verdict_on(lathe: Lathe, setting: Setting) -> Verdict {
  judge(turn_to_40, first_cut, cutting.limits(turn_to_40, lathe, first_cut), setting)
}

test "each limit is named for a setting that passes it" {
  expect verdict_on(old_lathe, Setting { rpm: 200, feed: 400 }) is :allowed
  expect verdict_on(old_lathe, Setting { rpm: 400, feed: 400 }) is :over_power
  expect verdict_on(old_lathe, Setting { rpm: 800, feed: 50 }) is :too_fast
  expect verdict_on(old_lathe, Setting { rpm: 100, feed: 500 }) is :too_coarse
}

test "a lathe's only setting isn't allowed for being the only one" {
  (setting, due) = each(
    (Setting { rpm: 509, feed: 400 }, Verdict.allowed),
    (Setting { rpm: 510, feed: 400 }, Verdict.nothing_slower),
    (Setting { rpm: 509, feed: 401 }, Verdict.nothing_finer),
    (Setting { rpm: 510, feed: 401 }, Verdict.nothing_slower_or_finer),
  )
  lathe = Lathe { ..old_lathe, speeds: [setting.rpm], feeds: [setting.feed], motor: 5000 }
  expect verdict_on(lathe, setting) == due
}
