// Puts new bytes in place of some stretches of a document.

pub data Splice { start: Size, end: Size, bytes: List<u8> } where start <= end

spec fn growth(splices: [Splice]) -> Int {
  splices.sum(splice => splice.bytes.size - (splice.end - splice.start))
}

// Whether the byte at this offset comes after the first `count` splices, and before the rest.
spec fn lies_after(splices: [Splice], count: Int, at: Int) -> Bool {
  (count == 0 or splices[count - 1].end <= at)
    and (count == splices.size or at < splices[count].start)
}

pub fn apply(document: [u8], splices: [Splice]) -> List<u8> {
  require every splice in splices { splice.end <= document.size }
  require every at in 1..splices.size { splices[at - 1].end <= splices[at].start }

  // Each byte outside the splices is still there, moved only by what the earlier ones added.
  claim every count in 0..=splices.size {
    every at in 0..document.size {
      if lies_after(splices, count, at) {
        result.get(at + growth(splices[..count])) == document[at]
      }
    }
  }

  // Each splice's bytes stand where its stretch did.
  claim every index, splice in splices {
    appears_at(result, splice.bytes, splice.start + growth(splices[..index]))
  }

  // Nothing else is added.
  claim result.size == document.size + growth(splices)

  var spliced = List<u8>(), done = 0
  for index, splice in splices {
    invariant done == if index == 0 { 0 } else { splices[index - 1].end }
    invariant spliced.size == done + growth(splices[..index])
    invariant every count in 0..index {
      every at in 0..document.size {
        if lies_after(splices, count, at) {
          spliced.get(at + growth(splices[..count])) == document[at]
        }
      }
    }

    invariant every count in 0..index {
      appears_at(spliced, splices[count].bytes, splices[count].start + growth(splices[..count]))
    }

    spliced.extend(document[done..splice.start])
    spliced.extend(splice.bytes)
    done = splice.end
  }

  spliced.extend(document[done..])
  spliced
}

test "only the spliced bytes change" {
  splices = [Splice { start: 1, end: 3, bytes: ['-'] }, Splice { start: 4, end: 4, bytes: ['+'] }]
  expect apply("abcde", splices) == "a-d+e".bytes
  expect apply("abcde", []) == "abcde".bytes
}
