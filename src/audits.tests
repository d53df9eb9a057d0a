// The real nodes break no rule, so these tests forge the letters that faulty ones would send.
import ./chains { Member }
import ./samples { chain_of, read_of, sample }

data Scene { audit: Audit, nodes: List<Node> }

const id = sample(1).id

fn Scene.see(edit self, letter: Letter, sender: DiskId? = none) -> ignorable List<Violation> {
  @audit.see(@nodes, sender, letter)
  @audit.violations.keys()
}

// Node 1 was removed in epoch 2, and node 0 has saved a take without it.
fn after_one_save() -> Scene {
  var scene = Scene {
    audit: Audit(chain_of(1, [0, 1]), least_copies: 1),
    nodes: [Node(0), Node(1)],
  }

  scene.see(:order_for_narrators(chain_of(2, [0])))
  scene.see(:to_node(0, :read(read_of(1))))
  scene.see(:to_node(0, :upload(sample(1))))
  _ = scene.nodes[0].receive(:fetched([sample(1)]))
  expect scene.see(:answer(:saved(id, 2))) == []
  scene
}

test "the audit catches an early acknowledgment" {
  var scene = after_one_save()
  expect scene.see(:answer(:saved(id, 1))) == [:acknowledged_early(id, 1)]
}

test "the audit catches a copy that hasn't caught up" {
  var scene = after_one_save()
  scene.nodes.push(Node(2))
  scene.audit.add_node()
  node = each(1, 2)
  joining = Chain { epoch: 3, members: [Member { node, is_copy: false }, Member { node: 0 }] }
  expect scene.see(:order_for_narrators(joining)) == []
  expect scene.see(:order_for_narrators(chain_of(4, [0, node]))) == [:copy_lacks(id, node)]
}

test "the audit catches a denial, unless the read began before the save" {
  var scene = after_one_save()
  later = Read { ..read_of(1), number: 1 }
  for wanted in [read_of(1), later] { scene.see(:to_node(0, :read(wanted))) }
  expect scene.see(:answer(:no_such_take(read_of(1)))) == []
  expect scene.see(:answer(:no_such_take(later))) == [:denied(id)]
}

test "the audit catches a returning node that answers too soon" {
  var scene = after_one_save()
  scene.audit.see_restart(1)
  letter = each(
    Letter.to_coordinator(:not_here(read_of(1), 1)),
    Letter.answer(:found(read_of(1), sample(1).audio)),
  )
  expect scene.see(letter, sender: 1) == [:answered_while_behind(id, 1)]
}

test "the audit catches the wrong bytes" {
  var scene = after_one_save()
  expect scene.see(:answer(:found(read_of(1), sample(2).audio)), sender: 0) == [:wrong_audio(id)]
}

test "the audit catches a take that nobody uploaded" {
  var scene = after_one_save()
  _ = scene.nodes[0].receive(:fetched([sample(2)]))
  scene.audit.check_disks(scene.nodes)
  expect scene.audit.violations.keys() == [:extra_take(sample(2).id, 0)]
}

test "the audit catches a copy that loses or changes a take that it once had" {
  var scene = after_one_save()
  scene.nodes[0] = Node(0)
  if each(false, true) {
    _ = scene.nodes[0].receive(:fetched([Take { id, audio: [0] }]))
  }

  scene.audit.check_disks(scene.nodes)
  expect scene.audit.violations.keys() == [:copy_lacks(id, 0)]
}

test "the audit catches a first acknowledgment on too few copies, and allows a repeat" {
  var scene = Scene {
    audit: Audit(chain_of(1, [0, 1]), least_copies: 2),
    nodes: [Node(0), Node(1)],
  }

  for number in 1..=2 { scene.see(:to_node(0, :upload(sample(number)))) }
  for edit node in scene.nodes { _ = node.receive(:fetched([sample(1), sample(2)])) }
  expect scene.see(:answer(:saved(id, 1))) == []

  joining = Chain { epoch: 2, members: [Member { node: 1, is_copy: false }, Member { node: 0 }] }
  scene.see(:order_for_narrators(joining))
  expect scene.see(:answer(:saved(id, 2))) == []
  expect scene.see(:answer(:saved(sample(2).id, 2))) == [:too_few_copies(sample(2).id, 1)]
}

test "the audit catches takes that are lost or stranded before enough nodes were destroyed" {
  var scene = after_one_save()
  scene.audit.check_survivors(scene.nodes, [1, 0], destroyed: 0)
  scene.audit.check_survivors(scene.nodes, [], destroyed: 1)
  expect scene.audit.violations.is_empty()

  survivors: List<DiskId> = if each(false, true) { [1] } else { [] }
  scene.audit.check_survivors(scene.nodes, survivors, destroyed: 0)
  expect scene.audit.violations.keys() == [:no_survivor(0)]
}
