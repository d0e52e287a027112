// Pairs the members of an unordered group with real lines, as many as can be (Kuhn's algorithm).
// Taking the first line that fits isn't enough, since another member may fit only that one.

// For each line that fits any member, the members that it fits.
pub type Candidates = Map<Int, List<Int>>

pub type Matching { pub readonly line_of_member: Map<Int, Int> }

pub fn Matching.new() -> Matching { Matching { line_of_member: Map() } }

pub fn Matching.size(self) -> Int { @line_of_member.size }

// Returns whether the line got a member. Earlier lines may change members, but never lose theirs.
pub fn Matching.add(edit self, line: Int, candidates: Candidates) -> Bool {
  var tried = Set<Int>()
  @place(line, candidates, edit tried)
}

fn Matching.place(edit self, line: Int, candidates: Candidates, edit tried: Set<Int>) -> Bool {
  members = candidates.get(line) else return false
  if members.first_where(member => not @line_of_member.has(member)) is some(free) {
    @line_of_member[free] = line
    return true
  }

  for member in members {
    if not tried.add(member) { continue }

    holder = @line_of_member.get(member) else panic("no member is free")
    if @place(holder, candidates, edit tried) {
      @line_of_member[member] = line
      return true
    }
  }

  false
}
