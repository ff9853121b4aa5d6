// Keeps track of earlier requests whose answers may still come.

import ./requests { Request }

type Expected =
  | any_answer
  // The request was repeated and has been answered once, so a second answer would have this data.
  | repeat_of(List<u8>)

pub type Overdue { requests: Map<Request, Expected> = Map() }

pub fn Overdue.new() -> Overdue { Overdue {} }

pub fn Overdue.is_empty(self) -> Bool {
  claim result == every request: Request {
    every payload: [u8] { not @awaits(request, payload) }
  }

  @requests.is_empty()
}

// Whether this data may still arrive as a late answer to the request.
pub spec fn Overdue.awaits(self, request: Request, payload: [u8]) -> Bool {
  @requests.get(request) is some(expected)
    and (expected is :any_answer or expected is :repeat_of(known) and known == payload)
}

// Whether this data, which came after the request, could be the answer to an earlier one.
pub fn Overdue.may_be_late(self, request: Request, payload: [u8]) -> Bool {
  request.answer_size() != payload.size or @requests.any((earlier, expected) => {
    earlier != request and earlier.answer_size() == payload.size and match expected {
      :any_answer => true
      :repeat_of(known) => known == payload
    }
  })
}

pub fn Overdue.add(edit self, request: Request) { @requests[request] = :any_answer }

// Answers come in order, so one that can't be late shows that none before it is still to come.
pub fn Overdue.catch_up(edit self, request: Request, payload: [u8]) {
  was_repeated = @requests.has(request)
  @requests.clear()
  if was_repeated { @requests[request] = :repeat_of(payload) }
}
