part of counts

proof fn true_counts_tally(
  design: Design,
  from: ModeId,
  situation: Situation,
  ids: [CommandId],
  counts: [Count],
  wanted: Count,
) {
  require ids.size == counts.size
  require every at, id in ids { is_count(design, id, from, situation, counts[at]) }
  claim counts.count(other => other == wanted)
    == ids.count(id => is_count(design, id, from, situation, wanted))

  if ids.size > 0 {
    last = ids.size - 1
    true_counts_tally(design, from, situation, ids[..last], counts[..last], wanted)
  }
}
