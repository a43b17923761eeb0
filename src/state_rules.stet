// The rules that `State.rules` lists. Each looks at just the rows that a change touched, and a
// change that breaks one isn't saved.
//
// `tx.guard_rule` only tests its rule on each write. `tx.keeps_rule` does that too, and the
// `proved require kept` under it has `stet prove` show that neither a route nor the timer can break
// the rule. Each rule has those two lines of its own, since with a helper for them, a failed proof
// wouldn't say which rule it was about.
part of state

fn only_time_passes(before: State, after: State, edit tx: Tx) {
  holds = after.skies.all_changes(before.skies, (_, old_sky, new_sky) => {
    was = old_sky else return true
    new_sky is some(now)
      and was.nights_ended < was.heavens.nights
      and now == Sky { ..was, nights_ended: was.nights_ended + 1, night_began: now.night_began }
  })

  kept = tx.keeps_rule("a sky changes only by going on to its next night", holds)
  proved require kept
}

fn skies_start_fresh(before: State, after: State, edit tx: Tx) {
  holds = after.skies.all_changes(before.skies, (_, old_sky, new_sky) => {
    if old_sky is not none { return true }
    new_sky is some(made) and made.organizer == tx.user_id and made.nights_ended == 0
  })

  kept = tx.keeps_rule("a new sky is its maker's, and starts at the first night", holds)
  proved require kept
}

// The timer has no user, but nor has a public route, so what lets it through is the time.
// A night with no timer has had its time after 72 hours.
fn nights_run_their_time(before: State, after: State, edit tx: Tx) {
  holds = after.skies.all_changes(before.skies, (_, old_sky, new_sky) => {
    may_begin = old_sky is none
      or (old_sky is some(was)
        and (tx.user_id == was.organizer
          or (was.night_seconds is some(seconds)
            and tx.now - was.night_began >= Duration.from_seconds(seconds))
          or (was.night_seconds is none and tx.now - was.night_began >= 72h)))
    may_begin and new_sky?.night_began == tx.now
  })

  kept = tx.keeps_rule(
    "only the organizer ends a night before its time is up, and the next begins then",
    holds,
  )
  proved require kept
}

// Some member has to ask for a night with no timer to end. `user_id` is empty when none did, as in
// a change that the timer makes. It's only guarded, since a proof doesn't know that a member's id
// is never empty. That the timer keeps it is proved by the claim on `end_on_time`, in skies.stet.
fn untimed_nights_wait(before: State, after: State, edit tx: Tx) {
  holds = after.skies.all_changes(before.skies, (_, old_sky, _) => {
    was = old_sky else return true
    was.night_seconds is not none or tx.user_id != ""
  })

  tx.guard_rule("a night with no timer never ends by itself", holds)
}

fn queues_are_fair(before: State, after: State, edit tx: Tx) {
  holds = after.queues.all_changes(before.queues, ((player, sky_id, night), _, new_queue) => {
    player == tx.user_id
      and before.skies.get(sky_id) is some(sky)
      and sky.is_open_to(player)
      and night == sky.nights_ended + 1
      and night <= sky.heavens.nights
      and new_queue is some(queue)
      and queue.pointings.size <= sky.pointings_per_night
  })

  kept = tx.keeps_rule(
    "a player sets only their own pointings, for tonight, within the allowance",
    holds,
  )
  proved require kept
}

fn links_are_own(before: State, after: State, edit tx: Tx) {
  holds = after.links.all_changes(before.links, ((player, _, _), _, _) => player == tx.user_id)
  kept = tx.keeps_rule("a player changes only their own links", holds)
  proved require kept
}

// The dots are looked up before the change begins, where a proof of this rule can't look.
fn dots_were_shown(before: State, after: State, edit tx: Tx) {
  holds = after.links.all_changes(before.links, ((player, sky_id, _), _, new_link) => {
    link = new_link else return true
    before.has_shown(player, sky_id, link.track)
  })
    and after.discoveries.all_changes(before.discoveries, ((sky_id, _), _, new_row) => {
      made = new_row else return true
      before.has_shown(made.player, sky_id, made.track)
    })

  tx.guard_rule("a player links only dots that they were shown", holds)
}

// Whether each of the track's dots is from a night that has ended, and was visible in one of this
// player's pointings.
fn State.has_shown(self, player: Str, sky_id: Str, track: Track) -> Bool {
  sky = @skies.get(sky_id) else return false
  track.dots().all(dot => {
    dot.night <= sky.nights_ended
      and @queues.get((player, sky_id, dot.night)) is some(queue)
      and queue.pointings.any(it => it.shows(dot, sky.heavens.cloud(dot.night, it)))
  })
}

// The limit on refuted claims counts by this, so a wrong one would make guessing free.
fn links_are_dated(before: State, after: State, edit tx: Tx) {
  holds = after.links.all_changes(before.links, ((_, sky_id, _), _, new_link) => {
    link = new_link else return true
    before.skies.get(sky_id)?.nights_ended == link.nights_ended
  })

  kept = tx.keeps_rule("a link counts against the night that it's proposed in", holds)
  proved require kept
}

// After the season it counts by this too. An early time would cut a wait short, and a late one
// would stretch it.
fn links_are_timed(before: State, after: State, edit tx: Tx) {
  holds = after.links.all_changes(before.links, (_, _, new_link) => {
    link = new_link else return true
    link.proposed_at == tx.now
  })

  kept = tx.keeps_rule("a link has the time that it's saved at", holds)
  proved require kept
}

fn credited_links_stay(before: State, after: State, edit tx: Tx) {
  holds = after.links.all_old_rows(before.links, link => link.status.can_be_withdrawn())
  kept = tx.keeps_rule("a credited link is never changed or removed", holds)
  proved require kept
}

// By this rule and the next, a refuted claim is always in just one of the two tables. Losing
// one would make guessing free, and adding one would stretch a wait.
fn refutations_stay(before: State, after: State, edit tx: Tx) {
  holds = after.links.all_changes(before.links, (key, old_link, new_link) => {
    was = old_link else return true
    refutation = was.refutation() else return true
    new_link is none and not before.withdrawn.has(key) and after.withdrawn.get(key) == refutation
  })

  kept =
    tx.keeps_rule("a refuted link is never changed, and leaves its refutation when it goes", holds)
  proved require kept
}

// Even one that has lapsed is kept, since it counts again if the clock is set back.
fn refutations_are_real(before: State, after: State, edit tx: Tx) {
  holds = after.withdrawn.all_changes(before.withdrawn, (key, old_row, new_row) => {
    old_row is none
      and before.links.get(key) is some(link)
      and link.refutation() == new_row
      and not after.links.has(key)
  })

  kept =
    tx.keeps_rule("a refutation is left only by its link, and is never changed or removed", holds)
  proved require kept
}

fn verdicts_are_true(before: State, after: State, edit tx: Tx) {
  holds = after.links.all_changes(before.links, ((player, sky_id, _), _, new_link) => {
    link = new_link else return true
    match link.track.finding() {
      :incomplete => link.status is :candidate
      :not_one_asteroid => link.status is :refuted
      :asteroid(asteroid) => {
        credited = after.discoveries.get((sky_id, asteroid)) else return false
        if before.discoveries.has((sky_id, asteroid)) {
          link.status == :already_known(credited.number)
        } else {
          link.status == :discovered(credited.number)
            and credited.player == player
            and credited.track == link.track
        }
      }
    }
  })

  kept = tx.keeps_rule(
    "a link's status is true of its dots, and names their asteroid's discovery",
    holds,
  )
  proved require kept
}

fn credit_is_kept(before: State, after: State, edit tx: Tx) {
  holds = after.discoveries.all_old_rows(before.discoveries, _ => false)
  kept = tx.keeps_rule("a discovery is never changed or removed", holds)
  proved require kept
}

fn discoveries_are_earned(before: State, after: State, edit tx: Tx) {
  holds = after.discoveries.all_changes(before.discoveries, ((_, asteroid), _, new_row) => {
    made = new_row else return true
    made.player == tx.user_id
      and made.track.detections.size >= 3
      and made.track.detections.all(it => it.source == :asteroid(asteroid))
  })

  kept = tx.keeps_rule("a discovery is its claimant's, and has three nights of its asteroid", holds)
  proved require kept
}
