// What undo can go back through, with the latest step on top.

// Each of the App's steps holds a copy of the record. An older mistake can be corrected where it's
// listed.
const max_steps = 20

pub type History<Step> { steps: List<Step> }

pub fn History.new() -> History<Step> { History { steps: [] } }

pub fn History.push(edit self, take step: Step) {
  if @steps.size == max_steps { _ = @steps.remove(0) }
  @steps.push(step)
}

pub fn History.pop(edit self) -> Step? { @steps.pop() }

pub fn History.clear(edit self) { @steps.clear() }
