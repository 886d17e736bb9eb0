// Statements that share no name, even through others, can't constrain each other. So each cluster
// of linked statements gets a program of its own, and a question only uses the clusters that it
// mentions. In one program for them all, each pivot would disturb the rest.

import ./distribution { Distribution }
import ./event { World }
import ./link { GroupId, Links }
import ./program { Program }
import ./statement { Question, Statement }

pub type Cluster {
  pub readonly group: GroupId,
  pub readonly program: Program,
  pub readonly example: Distribution,
}

// The program has to meet the group's statements already.
pub fn Cluster.new(group: GroupId, take program: Program) -> Cluster {
  Cluster { group, example: program.distribution(), program }
}

// Returns worlds that can meet the examples' statements. Lining up those that favor the question's
// event often starts a program at one end of its range.
pub fn starting_worlds(examples: [Distribution], leanings: Map<Text, Int>) -> List<World> {
  ranked = examples.map(example => {
    example.outcomes()
      .sorted_by(outcome => outcome.world.keys().sum(name => leanings.get(name) else 0))
  })

  Distribution.joint(ranked).shares.map(share => share.world)
}

// A program that meets the statements which are linked to one question, and an example that meets
// all of the others.
pub type Focus { pub program: Program, others: Distribution }

pub fn Focus.new(
  clusters: [Cluster],
  links: Links,
  statements: [Statement],
  question: Question,
) -> Focus {
  groups = links.groups_of(question)
  var mentioned = List<Cluster>(), examples = List<Distribution>()
  for cluster in clusters {
    if groups.has(cluster.group) { mentioned.push(cluster) } else { examples.push(cluster.example) }
  }

  others = Distribution.packed(examples)
  if mentioned is [only] { return Focus { program: only.program, others } }

  var program = Program(statements, mentioned.flat_map(cluster => cluster.program.members).sorted())
  program.meet_statements_among(
    starting_worlds(mentioned.map(cluster => cluster.example), question.leanings())
  )
  Focus { program, others }
}

// The program's worlds have none of the others' names, since its critics don't. The others are
// packed already, and packing two parts isn't needed to keep their worlds few. It would still be
// right, but would reorder the worlds and pair them differently, and so change callers' examples.
pub fn Focus.distribution(self) -> Distribution {
  Distribution.joint([@program.distribution().outcomes(), @others.outcomes()])
}
