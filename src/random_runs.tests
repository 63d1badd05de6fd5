// Clusters that take random actions, for the tests of several modules.
import random { Rng }
import ./actions { Action }
import ./chaos { Chaos }
import ./cluster { Cluster }
import ./schema { Schema, Version }
import ./simulation

pub fn any_version(edit rng: Rng, schema: Schema) -> Version {
  rng.between(1, schema.version_count())
}

pub fn mixed_cluster(edit rng: Rng, schema: Schema) -> Cluster {
  var cluster = Cluster(schema, rng.below(1_000_000))
  for name in ["east", "north", "west"] { cluster.join(name, any_version(edit rng, schema)) }
  cluster
}

// Takes an action that mustn't be refused, and returns its answer.
pub fn answer_to(edit cluster: Cluster, action: Action) -> List<Text> {
  match simulation.perform(edit cluster, action) {
    :done(lines) => lines
    :refused(reason) => panic("the action was refused: {reason}")
  }
}

// Draws each action for the cluster as it is then, and leaves it to `act` to take it.
pub fn for_random_actions<E>(
  edit cluster: Cluster,
  seed: Int,
  count: Size,
  act: fn(edit Cluster, Action) fails E,
) {
  var chaos = Chaos(seed)
  for _ in 0..count {
    action = chaos.next_action(cluster)
    act(edit cluster, action)
  }
}

pub fn take_random_actions(edit cluster: Cluster, seed: Int, count: Size) {
  for_random_actions(edit cluster, seed, count, (edit running, action) => {
    _ = answer_to(edit running, action)
  })
}
