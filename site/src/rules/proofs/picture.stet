part of picture

// The first is painted first, and they have no outline in common.
spec fn is_behind(a: Strand, b: Strand) -> Bool {
  Int(a.tone) <= Int(b.tone)
    and (a.from is none or a.from != b.from)
    and (a.to is none or a.to != b.to)
}

// One end of a morph is its icon. `sources` and `rings` are what each strand is at that end.
proof fn ends_show(fills: [Fill], icon: Icon, strands: [Strand], sources: [Size?], rings: [Ring]) {
  require fills.size == strands.size == sources.size == rings.size
  require every i in 0..icon.outlines.size { sources.has(i) }
  require every k, strand in strands {
    is_end(rings[k], strand.tone, icon.traces(), sources[k])
      and draws(fills[k].path, rings[k])
      and fills[k].color == icon.color.in_tone(strand.tone)
  }

  require every later in 0..strands.size {
    every earlier in 0..later {
      Int(strands[earlier].tone) <= Int(strands[later].tone)
        and (sources[earlier] is none or sources[earlier] != sources[later])
    }
  }

  claim shows(fills, icon)
}

proof fn joins_on_paper(matching: Matching, from: [u8], to: [u8], start: Point, end: Point) {
  require matching.joins(start, end)
    and spells(from, matching, 0)
    and spells(to, matching, complete)
  claim carries(from, to, start, end)
}

proof fn parts_on_paper(all: [Journey], strands: [Strand], pair: Apart, first: Icon, second: Icon) {
  require all.size == strands.size
  require every k, strand in strands {
    is_end(strand.matching.from, strand.tone, first.traces(), strand.from)
      and is_end(strand.matching.to, strand.tone, second.traces(), strand.to)
      and draws(all[k].from.path, strand.matching.from)
      and draws(all[k].to.path, strand.matching.to)
  }

  require any it in strands { it.from == pair.from and it.to is none }
  require any it in strands { it.to == pair.to and it.from is none }
  claim are_parted(all, pair, first, second)

  if strands.find_where(it => it.from == pair.from and it.to is none) is some(k) {
    draws_a_point(all[k].to.path, strands[k].matching.to)
  }

  if strands.find_where(it => it.to == pair.to and it.from is none) is some(k) {
    // The one that grows is the same, backward.
    draws_a_point(all[k].from.path, strands[k].matching.from)
  }
}

proof fn draws_a_point(path: [u8], ring: Ring) {
  require ring.points.size == 1 and draws(path, ring)
  claim is_a_point(path)
}
