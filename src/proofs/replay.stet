// How a trace's lines change as bytes are added to it.
part of replay

proof fn parts_go_on(text: [u8], more: [u8]) {
  decreases text.size

  spec parts = text.parts('\n')
  claim (text + more).parts('\n')
    == parts[..parts.size - 1] + (parts[parts.size - 1] + more).parts('\n')
  claim not parts[parts.size - 1].has('\n')
  claim (text.size == 0) == (parts.size == 1 and parts[0].size == 0)

  end = text.find_or_end('\n')
  if end < text.size { parts_go_on(text[end + 1..], more) }
}

proof fn hole_goes_on(trace: [u8], more: [u8]) {
  claim rules.after_hole(trace + more)
    == if rules.after_hole(trace).size == 0 {
      rules.after_hole(more)
    } else {
      rules.after_hole(trace) + more
    }
}
