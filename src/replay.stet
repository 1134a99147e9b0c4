// Replays one test's trace against its shadow, in whatever pieces the trace arrives.
part proofs/replay

import u128 { U128 }
import ./access
import ./contents { Contents }
import ./faults { Fault, Finding, Mode }
import ./register { Register }
import ./register_map { RegisterMap }
import ./rules { LineFault }
import ./shadow { Shadow }
import ./step { step }

pub type Replay {
  pub readonly mode: Mode,
  shadow: Shadow,
  pub readonly lines_done: Int,
  are_lines_idle: Bool = true,  // whether every line that's done was a good one, and no access
  // The start of a line whose newline hasn't arrived. It can't be judged yet, since `R 0 12` may
  // become `R 0 1234`.
  pub readonly partial_line: List<u8>,
  pub readonly fed: ProofOnly<List<u8>>,  // all the pieces so far, joined
}
  claim @lines_done == rules.whole_lines(@fed).size and @partial_line == rules.half_line(@fed)

// Whether each register of the map holds what these lines leave in it.
spec fn is_shadow_of(current: Shadow, map: RegisterMap, mode: Mode, lines: [List<u8>]) -> Bool {
  every _, target in map.by_address {
    current.contents(target) == rules.contents_after(mode, lines, target)
  }
}

// This is true at reset, and stays so as long as `feed` is given the same map.
pub spec fn Replay.follows(self, map: RegisterMap) -> Bool {
  is_shadow_of(@shadow, map, @mode, rules.whole_lines(@fed))
    and @are_lines_idle == rules.all_idle(map, rules.whole_lines(@fed))
}

pub spec fn numbered(findings: [Finding]) -> [LineFault] {
  findings.map(finding => LineFault { line_number: finding.line_number, fault: finding.fault })
}

pub fn Replay.at_reset(mode: Mode) -> Replay {
  claim every target: Register {
    result.shadow.contents(target) == Contents { value: target.reset, unknown: u128.zero }
  }

  claim result.mode == mode and result.lines_done == 0 and result.partial_line.is_empty()
  claim result.fed.is_empty() and every map: RegisterMap { result.follows(map) }

  Replay { mode, shadow: Shadow.at_reset(), lines_done: 0, partial_line: [], fed: proof_only([]) }
}

// Replays the line that follows the `earlier` ones.
inline fn replay_line(
  edit current: Shadow,
  map: RegisterMap,
  mode: Mode,
  earlier: ProofOnly<List<List<u8>>>,
  line: ProofOnly<List<u8>>,
  parsed: access.Line,
) -> Fault? {
  proved require parsed == access.meaning(line)
  claim if is_shadow_of(old current, map, mode, earlier) {
    is_shadow_of(current, map, mode, earlier + [line])
      and result == rules.fault_in(map, mode, earlier, access.meaning(line))
  }

  step(edit current, map, mode, parsed)
}

// Replays each line that `piece` completes, and returns the faults in them.
pub fn Replay.feed(edit self, map: RegisterMap, piece: [u8]) -> List<Finding> {
  // The faults that were found before, and then these, are just those of the whole trace so far.
  claim @fed == old @fed + piece and @mode == old @mode
  claim if (old self).follows(map) {
    @follows(map)
      and rules.faults_in(map, @mode, rules.whole_lines(@fed))
        == rules.faults_in(map, @mode, rules.whole_lines(old @fed)) + numbered(result)
  }

  // Each newline ends one line, so the line numbers are the file's.
  claim @lines_done == old @lines_done + piece.count(byte => byte == '\n')

  // No line is found at fault twice, in this call or in a later one.
  claim every finding in result { old @lines_done < finding.line_number <= @lines_done }
  claim every at in 1..result.size { result[at - 1].line_number < result[at].line_number }

  // If a file is truncated under a simulator that keeps its offset, the next write leaves a hole of
  // zero bytes at the start.
  is_at_start = @lines_done == 0 and @partial_line.is_empty()
  var start = if is_at_start { piece.find_where(byte => byte != 0) else piece.size } else { 0 }
  var findings = List<Finding>()
  spec was_following = @follows(map)
  spec before = rules.whole_lines(@fed)
  spec var done = before
  spec parts = rules.after_hole(@fed + piece).parts('\n')
  proof hole_goes_on(@fed, piece)
  proof parts_go_on(rules.after_hole(@fed), piece[start..])
  while piece[start..].find('\n') is some(length) {
    invariant parts == done + (@partial_line + piece[start..]).parts('\n')
    invariant @lines_done == done.size and not @partial_line.has('\n')
    invariant if was_following {
      is_shadow_of(@shadow, map, @mode, done)
        and @are_lines_idle == rules.all_idle(map, done)
        and rules.faults_in(map, @mode, done)
          == rules.faults_in(map, @mode, before) + numbered(findings)
    }

    spec line = @partial_line + piece[start..start + length]

    // What's left to replay is this line, its newline and the rest.
    prove @partial_line + piece[start..] == line + ['\n'] + piece[start + length + 1..]
    proof parts_join(line, '\n', piece[start + length + 1..])
    prove (done + [line])[..done.size] == done
    @partial_line.extend(piece[start..start + length])
    @lines_done += 1
    parsed = access.parse(@partial_line)
    if parsed is :access(_) { @are_lines_idle = false }
    if replay_line(edit @shadow, map, @mode, proof_only(done), proof_only(line), parsed)
        is some(fault) {
      findings.push(Finding { line_number: @lines_done, fault })
      @are_lines_idle = false
    }

    spec done += [line]
    @partial_line.clear()
    start += length + 1
  }

  @partial_line.extend(piece[start..])
  @fed = proof_only(@fed + piece)
  proof parts_one(@partial_line, '\n')   // It has no newline,
  prove parts == done + [@partial_line]  // so it's the last part.
  findings
}

// Whether the trace so far ends in part of a line that isn't blank.
pub fn Replay.is_mid_line(self) -> Bool {
  claim result == (access.meaning(rules.half_line(@fed)) is not :blank)

  access.parse(@partial_line) is not :blank
}

// Whether the trace so far has nothing but blank lines, comments, leading zero bytes and good SET
// and RESET lines.
pub fn Replay.is_idle(self) -> Bool {
  claim every map: RegisterMap {
    if @follows(map) {
      result
        == (rules.all_idle(map, rules.whole_lines(@fed))
          and access.meaning(rules.half_line(@fed)) is :blank)
    }
  }

  @are_lines_idle and not @is_mid_line()
}

// Proves that half a line is never judged, and that it makes no difference how a trace is cut up.
// Only the joined pieces appear in the answer, and of those only the whole lines.
pub fn findings_in_pieces(map: RegisterMap, mode: Mode, pieces: [List<u8>]) -> List<Finding> {
  claim numbered(result)
    == rules.faults_in(map, mode, rules.whole_lines(pieces.flat_map(piece => piece)))

  var replay = Replay.at_reset(mode), findings = List<Finding>()
  for at, piece in pieces {
    invariant replay.follows(map) and replay.fed == pieces[..at].flat_map(piece => piece)
    invariant numbered(findings) == rules.faults_in(map, mode, rules.whole_lines(replay.fed))

    findings.append(replay.feed(map, piece))
  }

  findings
}
