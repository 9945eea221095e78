// What a draft says, before it's put into words: each day's blocks, corrections and charges.
import zone { Zone }
import ./activity { Judged, Write, are_in_order, saves_among }
import ./calendar { Day }
import ./corrections { Correction }
import ./evidence
import ./judge
import ./preferences { Preferences }
import ./project_hours { Charge }
import ./rounding { Step }
import ./sessions { Block }

// Who pays for a minute, as she'd read it from the draft: the lowest of her lines that covers it,
// or else the block that does.
pub spec fn payer(blocks: [Block], fixes: [Correction], minute: Int) -> Text? {
  if fixes.last_where(fix => fix.start <= minute < fix.end) is some(fix) { return fix.project }
  blocks.first_where(block => block.start <= minute < block.end)?.project
}

spec fn payers(blocks: [Block], fixes: [Correction], day: Day) -> [Text?] {
  range_list(0, day.clock.size).map(minute => payer(blocks, fixes, minute))
}

pub type DayLedger {
  pub readonly day: Day,
  pub readonly fixes: List<Correction>,
  pub readonly blocks: List<Block>,
  pub readonly charges: List<Charge>,
  pub readonly step: Step,
}
  // A block is within its day, and shares no minute with another block or with a line of hers.
  claim every block in @blocks { block.start < block.end <= @day.clock.size }
  claim every later in 0..@blocks.size {
    every earlier in 0..later { @blocks[earlier].end <= @blocks[later].start }
  }
  claim every block in @blocks {
    every minute in block.start..block.end {
      every fix in @fixes { not (fix.start <= minute < fix.end) }
    }
  }
  // Each project is charged once, for the minutes that those give it, and no minute is lost.
  claim every charge in @charges {
    charge.worked == payers(@blocks, @fixes, @day).count(project => project == charge.project)
  }
  claim every later in 0..@charges.size {
    every earlier in 0..later { @charges[earlier].project != @charges[later].project }
  }
  claim @charges.sum(charge => charge.worked)
    == payers(@blocks, @fixes, @day).count(project => project is not none)
  // The charges are whole steps, and add up to the day's total, rounded to the nearest step.
  claim every charge in @charges {
    charge.billed % @step == 0 and -@step < charge.billed - charge.worked < @step
  }
  claim -@step
    < 2 * (@charges.sum(charge => charge.billed) - @charges.sum(charge => charge.worked))
    <= @step

// The blocks in these minutes, less those that she has spoken for.
pub fn uncorrected_blocks(minutes: [Text?], fixes: [Correction]) -> List<Block> {
  claim every block in result { block.start < block.end <= minutes.size }
  claim every later in 0..result.size {
    every earlier in 0..later { result[earlier].end <= result[later].start }
  }

  claim every block in result {
    every i in block.start..block.end {
      minutes[i] == block.project and every fix in fixes { not (fix.start <= i < fix.end) }
    }
  }

  claim every i in 0..minutes.size {
    minutes[i] is none
      or (any fix in fixes { fix.start <= i < fix.end })
      or any block in result { block.start <= i < block.end }
  }

  strikes = fixes.map(fix => Correction { ..fix, project: none })
  left = corrections.apply(minutes, strikes)

  sessions.blocks(left)
}

pub fn DayLedger.of(
  judged: [Judged],
  day: Day,
  fixes: [Correction],
  preferences: Preferences,
) -> DayLedger {
  claim result.day == day and result.fixes == fixes and result.step == preferences.step

  // A block's minute is soon followed by a hands-on save in its project.
  claim every block in result.blocks {
    every minute in block.start..block.end {
      any each in judged {
        each.verdict is :hands_on
          and each.write.project == block.project
          and 0
            <= each.write.minute() - (day.start + minute)
            < max(preferences.pacing.pause, preferences.pacing.lead_in)
      }
    }
  }

  // The minutes that lead up to a hands-on save are in a block, unless she has spoken for them.
  claim every minute in 0..day.clock.size {
    every each in judged {
      if each.verdict is :hands_on
          and 0 <= each.write.minute() - (day.start + minute) < preferences.pacing.lead_in {
        (any fix in fixes { fix.start <= minute < fix.end })
          or any block in result.blocks { block.start <= minute < block.end }
      }
    }
  }

  drafted = sessions.owners(judged, day.start, day.length(), preferences.pacing)
  blocks = uncorrected_blocks(drafted, fixes)
  minutes = corrections.apply(drafted, fixes)
  prove every i in 0..minutes.size { minutes[i] == payer(blocks, fixes, i) }

  DayLedger {
    day,
    fixes: copy fixes,
    blocks,
    charges: project_hours.charges(minutes, preferences.step),
    step: preferences.step,
  }
}

// With all that was judged automatic gone from the journal, and the rest judged afresh, a day has
// the same blocks and the same charges.
pub proof fn automatic_activity_bills_nothing(
  writes: [Write],
  day: Day,
  fixes: [Correction],
  preferences: Preferences,
  place: Zone,
) {
  claim if judge.judge_until_settled(writes, preferences, place) returns judged
      and judge.judge_until_settled(saves_among(judged), preferences, place) returns quiet
      and DayLedger.of(judged, day, fixes, preferences) returns ledger
      and DayLedger.of(quiet, day, fixes, preferences) returns quiet_ledger {
    ledger.blocks == quiet_ledger.blocks and ledger.charges == quiet_ledger.charges
  }

  judge.her_saves_stand_alone(writes, preferences, place)
  if judge.judge_until_settled(writes, preferences, place) returns judged
      and judge.judge_until_settled(saves_among(judged), preferences, place) returns quiet {
    sessions.automatic_activity_changes_nothing(
      judged,
      quiet,
      day.start,
      day.length(),
      preferences.pacing,
    )
  }
}

// Each minute of a drafted block is soon followed by one of the saves that the block shows.
pub proof fn every_minute_has_its_save(
  judged: [Judged],
  day: Day,
  fixes: [Correction],
  preferences: Preferences,
  block: Block,
) {
  require are_in_order(judged), block.start < block.end

  spec reach = max(preferences.pacing.pause, preferences.pacing.lead_in)
  claim if DayLedger.of(judged, day, fixes, preferences) returns ledger
      and ledger.blocks.has(block)
      and evidence.saves_within(block, judged, day) returns saves
      and evidence.save_cut_off(block, judged, day) returns next {
    every minute in block.start..block.end {
      (any save in saves { 0 <= save.minute() - (day.start + minute) < reach })
        or (next is some(save) and 0 <= save.minute() - (day.start + minute) < reach)
    }
  }
}

pub type WeekLedger { pub readonly days: List<DayLedger>, pub readonly charges: List<Charge> }
  // Each project is charged once, for the sum of its days.
  claim every total in @charges {
    total.worked == @days.sum(ledger => project_hours.worked_for(total.project, ledger.charges))
      and total.billed
        == @days.sum(ledger => project_hours.billed_to(total.project, ledger.charges))
  }
  claim every later in 0..@charges.size {
    every earlier in 0..later { @charges[earlier].project != @charges[later].project }
  }
  // The week's total is the sum of the days' totals.
  claim @charges.sum(charge => charge.worked)
    == @days.sum(ledger => ledger.charges.sum(charge => charge.worked))
  claim @charges.sum(charge => charge.billed)
    == @days.sum(ledger => ledger.charges.sum(charge => charge.billed))

pub fn WeekLedger.of(take days: List<DayLedger>) -> WeekLedger {
  claim result.days == old days

  var all = List<Charge>()
  for done, ledger in days {
    invariant every project: Text {
      project_hours.worked_for(project, all)
        == days[..done].sum(each => project_hours.worked_for(project, each.charges))
    }

    invariant every project: Text {
      project_hours.billed_to(project, all)
        == days[..done].sum(each => project_hours.billed_to(project, each.charges))
    }

    invariant all.sum(charge => charge.worked)
      == days[..done].sum(each => each.charges.sum(charge => charge.worked))
    invariant all.sum(charge => charge.billed)
      == days[..done].sum(each => each.charges.sum(charge => charge.billed))

    all.extend(ledger.charges)
  }

  WeekLedger { days, charges: project_hours.combined(all) }
}
