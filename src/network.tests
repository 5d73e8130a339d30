const desk = DeskId { room: 0, desk: 4 }
const report = Packet.report(desk, 0, Report { boot: 0, term: 0, sent_at: 0, sheet: none })
const reply = Packet.reply(0, desk, Reply { boot: 0, term: 0, sent_at: 0, exam: none })

fn letter(from: Post = Post { room: 0, host: 0 }, to: Int = 1) -> Packet {
  :letter(from, Post { room: to, host: to }, Frozen.of(Letter.vacancy(3, false)))
}

fn passing_without(part: Part) -> List<Packet> { passing([report, reply, letter()], part) }

fn passing(packets: [Packet], broken: Part) -> List<Packet> {
  var network = Network(Conditions {}, random.new(1))
  network.damage(broken)
  packets.filter(packet => network.send(packet).size == 1)
}

test "a broken part stops just the packets that need it" {
  expect passing_without(:cable(desk)) == [letter()]
  expect passing_without(:desk(desk)) == [report, letter()]
  expect passing_without(:server(0)) == [reply, letter()]
  expect passing_without(each(:server(1), :uplink(0), :uplink(1))) == [report, reply]
}

test "a standby reaches the desks over the link between rooms, but needs none to reach itself" {
  standby = Post { room: 0, host: 1 }
  report_away = Packet.report(desk, 1, Report { boot: 0, term: 0, sent_at: 0, sheet: none })
  reply_away = Packet.reply(1, desk, Reply { boot: 0, term: 0, sent_at: 0, exam: none })
  sync = Packet.sync(Post { room: 0, host: 0 }, standby, :stored(keeper.Stamp {}))
  to_itself = letter(standby, 1)
  to_third = letter(standby, 2)
  all = [report_away, reply_away, sync, to_itself, to_third]
  expect passing(all, :server(0)) == all
  expect passing(all, :server(1)) == [reply_away, to_third]
  expect passing(all, :uplink(0)) == [to_itself, to_third]
  expect passing(all, :uplink(1)) == [to_itself]
}

test "a part works again when the last of its faults ends" {
  var network = Network(Conditions {}, random.new(1))
  network.damage(:server(0))
  network.damage(:server(0))
  expect not network.mend(:server(0)) and network.is_broken(:server(0))
  expect network.mend(:server(0)) and not network.is_broken(:server(0))
}

test "packets are lost and repeated about as often as the drill says" {
  var network = Network(Conditions { loss_percent: 20, repeat_percent: 50 }, random.new(1))
  var copies = 0
  for _ in 0..10_000 { copies += network.send(report).size }
  traffic = network.traffic
  expect 1800 < traffic.lost < 2200 and 3800 < traffic.repeated < 4200
  expect copies == traffic.sent - traffic.lost + traffic.repeated
}
