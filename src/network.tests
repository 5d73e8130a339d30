const desk = DeskId { room: 0, desk: 4 }
const report = Packet.report(desk, 0, Report { boot: 0, term: 0, sent_at: 0, sheet: none })
const reply = Packet.reply(0, desk, Reply { boot: 0, term: 0, sent_at: 0, exam: none })

const letter =
  Packet.letter(Post { room: 0, host: 0 }, Post { room: 1, host: 1 }, :vacancy(3, false))

fn passing_without(part: Part, packets: [Packet] = [report, reply, letter]) -> List<Packet> {
  var network = Network(Conditions {}, random.new(1))
  network.damage(part)
  packets.filter(packet => network.send(packet).size == 1)
}

test "a broken part stops just the packets that need it" {
  expect passing_without(:cable(desk)) == [letter]
  expect passing_without(:desk(desk)) == [report, letter]
  expect passing_without(:server(0)) == [reply, letter]
  expect passing_without(each(:server(1), :uplink(0), :uplink(1))) == [report, reply]
}

test "a standby reaches the desks over the link between rooms, but needs none to reach itself" {
  standby = Post { room: 0, host: 1 }
  report_away = Packet.report(desk, 1, Report { boot: 0, term: 0, sent_at: 0, sheet: none })
  reply_away = Packet.reply(1, desk, Reply { boot: 0, term: 0, sent_at: 0, exam: none })
  sync = Packet.sync(Post { room: 0, host: 0 }, standby, :stored(keeper.Stamp {}))
  to_itself = Packet.letter(standby, Post { room: 1, host: 1 }, :declined(3))
  to_third = Packet.letter(standby, Post { room: 2, host: 2 }, :declined(3))
  all = [report_away, reply_away, sync, to_itself, to_third]
  expect passing_without(:server(0), all) == all
  expect passing_without(:server(1), all) == [reply_away, to_third]
  expect passing_without(:uplink(0), all) == [to_itself, to_third]
  expect passing_without(:uplink(1), all) == [to_itself]
}

test "a part works again when the last of its faults ends" {
  var network = Network(Conditions {}, random.new(1))
  network.damage(:server(0))
  network.damage(:server(0))
  expect not network.mend(:server(0)) and network.is_broken(:server(0))
  expect network.mend(:server(0)) and not network.is_broken(:server(0))
}

test "packets are lost and repeated about as often as the drill says" {
  var network = Network(Conditions { loss_percent: 20, repeat_percent: 50 }, random.new(1))
  var copies = 0
  for _ in 0..10_000 { copies += network.send(report).size }
  traffic = network.traffic
  expect 1800 < traffic.lost < 2200 and 3800 < traffic.repeated < 4200
  expect copies == traffic.sent - traffic.lost + traffic.repeated
}
