const desk = DeskId { room: 0, desk: 4 }
const report = Packet.report(desk, Report { boot: 0, term: 0, sent_at: 0, sheet: none })
const reply = Packet.reply(desk, Reply { boot: 0, term: 0, sent_at: 0, exam: none })
const letter = Packet.letter(0, 1, :vacancy(3, false))

fn passing_without(part: Part) -> List<Packet> {
  var network = Network(Conditions {}, random.new(1))
  network.damage(part)
  [report, reply, letter].filter(packet => network.send(packet).size == 1)
}

test "a broken part stops just the packets that need it" {
  expect passing_without(:cable(desk)) == [letter]
  expect passing_without(:desk(desk)) == [report, letter]
  expect passing_without(:server(0)) == [reply, letter]
  expect passing_without(each(:server(1), :uplink(0), :uplink(1))) == [report, reply]
}

test "a part works again when the last of its faults ends" {
  var network = Network(Conditions {}, random.new(1))
  network.damage(:server(0))
  network.damage(:server(0))
  expect not network.mend(:server(0)) and network.is_broken(:server(0))
  expect network.mend(:server(0)) and not network.is_broken(:server(0))
}

test "packets are lost and repeated about as often as the drill says" {
  var network = Network(Conditions { loss_percent: 20, repeat_percent: 50 }, random.new(1))
  var copies = 0
  for _ in 0..10_000 { copies += network.send(report).size }
  traffic = network.traffic
  expect 1800 < traffic.lost < 2200 and 3800 < traffic.repeated < 4200
  expect copies == traffic.sent - traffic.lost + traffic.repeated
}
