// Follows quotations from message to message. They may seem to go round in a circle.

// Whether `goal` is `start`, or can be reached from it by going to any of each message's `next`.
pub fn reaches(start: Size, goal: Size, next: fn(Size) -> List<Size>) -> Bool {
  var reached = Set<Size>(), waiting: List<Size> = [start]
  while waiting.pop() is some(at) {
    if at == goal { return true }
    if reached.add(at) { waiting.append(next(at)) }
  }

  false
}

expect reaches(0, 2, at => [(at + 1) % 3]) and not reaches(0, 3, at => [(at + 1) % 3])
expect reaches(1, 1, _ => [])
