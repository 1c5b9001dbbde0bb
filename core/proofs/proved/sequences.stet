// Facts about one correction that follows another.

part of proved

spec fn is_corrected(parts: [Run<Int>], corrected: [Run<Int>], made: Correction) -> Bool {
  can_correct(parts, made.start, made.end, made.label)
    and joins_only_stretch(parts, corrected, made.start, made.end)
    and holds_stretch(corrected, made.start, made.end, made.label)
}

proof fn cuts_no_part(parts: [Run<Int>], item_count: Int, made: Correction) {
  require covers(parts, item_count), can_correct(parts, made.start, made.end, made.label)
  claim every part in parts {
    part.end <= made.start
      or made.end <= part.start
      or (made.start <= part.start and part.end <= made.end)
  }
}

proof fn keeps_earlier_stretches(
  parts: [Run<Int>],
  corrected: [Run<Int>],
  item_count: Int,
  made: Correction,
) {
  require covers(parts, item_count), is_corrected(parts, corrected, made)
  claim every part in parts {
    if part.is_protected { holds_stretch(corrected, part.start, part.end, part.label) }
  }

  cuts_no_part(parts, item_count, made)
}

proof fn leaves_the_other_possible(
  parts: [Run<Int>],
  corrected: [Run<Int>],
  item_count: Int,
  made: Correction,
  other: Correction,
) {
  require covers(parts, item_count),
    covers(corrected, item_count),
    is_corrected(parts, corrected, made)
  require made.end <= other.start or other.end <= made.start
  claim can_correct(corrected, other.start, other.end, other.label)
    == can_correct(parts, other.start, other.end, other.label)

  cuts_no_part(parts, item_count, made)
  prove every part in parts {
    if reaches_into(part, other.start, other.end) and other.start < other.end {
      corrected.has(part)
    }
  }

  prove every part in corrected {
    if reaches_into(part, other.start, other.end) and other.start < other.end { parts.has(part) }
  }
}
