// What each action has to do to its node. This module is only for proofs.
import ./actions { NodeAction }
import ./cluster { Cluster }
import ./node { Node }
import ./requests { Request, fits_layout, is_delete_of }
import ./schema { Version }
import ./view { should_be_listed }
import ./writes { Write }

// One node at one moment, and all the writes that its cluster has accepted by then.
spec data State { node: Node, is_running: Bool, accepted: List<Write> }

// An action that was tried on a node, which either did it or refused.
spec data Attempt { name: Text, before: State, after: State, is_done: Bool }

pub spec fn has_effect(
  action: NodeAction,
  name: Str,
  before: Cluster,
  after: Cluster,
  is_done: Bool,
) -> Bool {
  was = state_of(before, name) else return true
  now = state_of(after, name) else return false
  attempt = Attempt { name, before: was, after: now, is_done }
  match action {
    :submit(request) => attempt.submits(request)
    :delete(key, newest) => attempt.deletes(key, newest)
    :upgrade(version) => if was.is_running and version > was.node.version {
      attempt.deploys(version)
    }
    :roll_back(version) => if was.is_running and version < was.node.version {
      attempt.deploys(version)
    }
    :crash => if was.is_running { attempt.crashes() }
    :restart => if not was.is_running { attempt.restarts() }
    :explain(_) => true
  }
}

spec fn state_of(cluster: Cluster, name: Str) -> State? {
  State {
    node: try cluster.nodes.get(name),
    is_running: cluster.is_running(name),
    accepted: cluster.accepted,
  }
}

// A running node takes a request that fits its layout. That makes one edit, unless it's a
// write-back.
spec fn Attempt.submits(self, request: Request) -> Bool {
  node = @before.node
  if not @is_done {
    @accepts_nothing()
      and not (@before.is_running and fits_layout(request, node.schema, node.version))
  } else if @accepted_write() is some(write) {
    node.is_due_response(request, :write(write))
  } else {
    @accepts_nothing()
      and node.is_due_response(request, :write_back)
      and @after.node.has_saved(node.journal.writes)
  }
}

// Only a running node that lists the record deletes it. On the newest version, that unlists it.
spec fn Attempt.deletes(self, key: Str, newest: Version) -> Bool {
  if @before.is_running and should_be_listed(@before.node.journal.history(key)) {
    @is_done
      and @accepted_write() is some(write)
      and is_delete_of(key, write)
      and (@before.node.version < newest or not should_be_listed(@after.node.journal.history(key)))
  } else {
    not @is_done and @accepts_nothing()
  }
}

spec fn Attempt.deploys(self, version: Version) -> Bool {
  @is_done
    and @after.is_running
    and @after.node.version == version
    and @after.node.has_saved(@before.node.journal.writes)
}

spec fn Attempt.crashes(self) -> Bool {
  @is_done
    and not @after.is_running
    and @after.node.version == @before.node.version
    and @after.node.has_saved(@before.node.saved())
}

spec fn Attempt.restarts(self) -> Bool {
  @is_done and @after.is_running and identical(@after.node, @before.node)
}

spec fn Attempt.accepts_nothing(self) -> Bool { @after.accepted == @before.accepted }

// Returns the write that the cluster accepted, if there's just one and it's this node's own.
spec fn Attempt.accepted_write(self) -> Write? {
  write = try @after.accepted.last()
  is_own = write.stamp.author == @name and write.version == @before.node.version
  if is_own and @after.accepted == @before.accepted + [write] { write } else { none }
}
