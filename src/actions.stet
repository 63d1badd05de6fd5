// What a scenario can make happen.
import ./display { quoted }
import ./network { Faults }
import ./requests { Request }
import ./schema { Version }

pub type Action =
  | join(name: Text, version: Version)
  | at(name: Text, action: NodeAction)
  | network(Faults)
  | partition(names: List<Text>)
  | heal
  | tick(count: Size)
  | settle
  | show

pub type NodeAction =
  | submit(Request)
  | delete(record: Text, newest: Version)  // `newest` is the latest version declared before it.
  | upgrade(Version)
  | roll_back(Version)
  | crash
  | restart
  | explain(record: Text)

// Returns the line of a scenario that stands for this action.
pub fn Action.line(self) -> Text {
  match self {
    :join(name, version) => "node {quoted(name)} v{version}"
    :at(name, action) => "{quoted(name)}: {action.words()}"
    :network(faults) =>
      "network loss {faults.loss} duplicate {faults.duplicate} delay {faults.delay}"
    :partition(names) => "partition {names.map(name => quoted(name)).join(" ")}"
    :heal => "heal"
    :tick(count) => "tick {count}"
    :settle => "settle"
    :show => "show"
  }
}

fn NodeAction.words(self) -> Text {
  match self {
    :submit(request) => request_words(request)
    :delete(record, _) => "delete {quoted(record)}"
    :upgrade(version) => "upgrade v{version}"
    :roll_back(version) => "rollback v{version}"
    :crash => "crash"
    :restart => "restart"
    :explain(record) => "explain {quoted(record)}"
  }
}

fn request_words(request: Request) -> Text {
  target = "{quoted(request.record)} {quoted(request.field)}"
  match request.operation {
    :set(value) => "set {target} {quoted(value)}"
    :clear => "clear {target}"
    :append(value) => "append {target} {quoted(value)}"
    :replace(position, value) => "replace {target} {position} {quoted(value)}"
    :remove(position) => "remove {target} {position}"
  }
}
