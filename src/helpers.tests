// The drawn traces name their tasks "task 0" to "task 119". These are ways to choose loops among
// them.
pub type Loops = no_task | every_other_task | every_task

pub fn Loops.names(self) -> Set<Text> {
  var names = Set<Text>()
  for number in 0..120 {
    if self is :every_task or (self is :every_other_task and number % 2 == 0) {
      names.add("task {number}")
    }
  }

  names
}
