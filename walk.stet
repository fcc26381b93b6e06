// Walks a message by its layout, and gives each byte a class.

import ./classes { Class, mark }
import ./layout { Field, Item, Layout }
import ./stand_ins { Value }

pub data Survey { classes: List<Class>, values: List<Value> }

// The records from `start` to `end`, which are still to be visited.
data Task { record: Size, start: Size, end: Size }

// The work is kept in a list and not on the stack, so nothing limits how deep a message can go.
type Walker {
  layout: read Layout,
  message: [u8],
  classes: List<Class>,
  values: List<Value> = [],
  tasks: List<Task> = [],
}

pub fn survey(layout: Layout, message: [u8]) -> Survey {
  claim result.classes.size == message.size

  var walker = Walker { layout, message, classes: List.filled(message.size, Class.unreachable) }
  walker.run()
  Survey { classes: take walker.classes, values: take walker.values }
}

fn Walker.run(edit self) {
  @reach(:record(@layout.root), 0, @layout.records[@layout.root].size)
  while @tasks.pop() is some(task) {
    next = task.start + @layout.records[task.record].size
    if next < task.end { @tasks.push(Task { ..task, start: next }) }
    @visit_record(task.record, task.start)
  }
}

fn Walker.visit_record(edit self, id: Size, base: Size) {
  record = @layout.records[id]
  for span in record.spans { @mark(base + span.start, base + span.end, span.class) }
  for field in record.fields { @visit_field(field, base) }
}

fn Walker.visit_field(edit self, field: Field, base: Size) {
  start = base + field.at
  match field.length {
    :fixed(count) => @reach(field.item, start, start + count * field.stride)
    :padded(size) => @reach_padded(field.item, start, start + size)
  }
}

fn Walker.reach_padded(edit self, item: Item, start: Size, end: Size) {
  if start >= @message.size { return }
  zero = start + @message[start..min(end, @message.size)].find_or_end(0)
  @reach(item, start, zero)
  @mark(zero, end, :unused)
}

// Classifies as much of a run of items as lies inside the message.
fn Walker.reach(edit self, item: Item, start: Size, full_end: Size) {
  end = min(full_end, @message.size)
  if start >= end { return }
  match item {
    :plain(class) => @mark(start, end, class)
    :replaceable(alphabet) => {
      @mark(start, end, :replaceable)
      @values.push(Value { start, end, alphabet })
    }
    :record(record) => @tasks.push(Task { record, start, end })
  }
}

fn Walker.mark(edit self, start: Size, full_end: Size, class: Class) {
  end = min(full_end, @classes.size)
  if start < end { mark(edit @classes[start..end], class) }
}
