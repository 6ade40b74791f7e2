const quiet = Standing {
  has_found_hard_part: false,
  has_free_unknown: true,
  has_lost_ground: false,
  reason: :blocked,
}

test "a hard part brings another round for as long as an unknown is free" {
  hard = Standing { ..quiet, has_found_hard_part: true, has_lost_ground: each(true, false) }
  expect next(Round.all, hard) == :after_hard_part
  expect next([:first], Standing { ..hard, has_free_unknown: false }) is none
}

test "lost ground brings one round for a link, before any for noise" {
  lost = Standing { ..quiet, has_lost_ground: true, reason: :dead_end }
  expect next([:first], lost) == :for_link
  expect next([:first, :for_link], lost) == :for_noise
}

test "a dead end or a stall brings one round for noise, and no other reason does" {
  standing = Standing { ..quiet, reason: each(Reason.all) }
  expect (next([:first], standing) == :for_noise) == (standing.reason is :dead_end | :stalled)
  expect next([:first, :for_noise, :after_hard_part], standing) is none
}
