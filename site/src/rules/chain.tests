import math { pi }

test "an even chain has the modes that the textbook gives it" {
  order = each(0..4)
  chain = List.filled(10, Bead { mass: 2.0, spring: 6.0, link: 50.0 })
  step = F64(2 * order + 1) * pi / 21.0
  expect rate(chain, order).is_near(3.0 + 100.0 * (step / 2.0).sin().powi(2), 1e-9)

  motion = shape(chain, rate(chain, order))
  for i in 0..10 {
    expect (motion[i] / motion[0]).is_near((F64(i + 1) * step).sin() / step.sin(), 1e-9)
  }
}

test "in any chain's mode, the forces on each bead balance" (sizes: List<(u8, u8, u8)>) {
  chain = sizes.map(((mass, spring, link)) => Bead {
    mass: F64(mass) + 1.0,
    spring: F64(spring),
    link: F64(link) + 1.0,
  })

  for order in 0..min(3, chain.size) {
    found = rate(chain, order)
    motion = shape(chain, found)
    for i, bead in chain {
      above = if i == 0 { 0.0 } else { motion[i - 1] }
      var force = bead.spring * motion[i] + bead.link * (motion[i] - above)
      if chain.get(i + 1) is some(below) { force += below.link * (motion[i] - motion[i + 1]) }
      expect force.is_near(found * bead.mass * motion[i], 1e-6)
    }
  }
}
