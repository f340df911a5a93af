import server/saved_state

type Team = List<Role> where it.size <= 12
type Few = Int where 1 <= it <= 5

test "the pages of roles have all the staff in order, however the batches fall" (
  team: Team,
  limit: Few,
  batch_size: Few,
) {
  var tx = saved_state.fake_tx("", Moment.epoch()), joined = List<(Text, MemberRole)>()
  for at, role in team {
    added = members.add_account(edit tx, "member{at}", members.no_password(), database)
    members.set_role(edit tx, added.id, role.rank, members.allowed_by_app(), database)
    joined.push((added.id, MemberRole { name: added.name, role }))
  }

  // These all joined at one instant, so their ids put them in a random order.
  var expected = List<MemberRole>(), staff_cursors = Set<Text?>()
  for at, (_, member) in joined.sorted_by(((id, _)) => id[..]) {
    if member.role is :contributor { continue }
    expected.push(member)
    staff_cursors.add(tx.members.list(limit: at + 1).next)
  }

  var from = ""
  for start in 0..max(expected.size, 1) by limit {
    page = find_staff(tx.members, Wanted { from, limit }, batch_size)
    expect page.items == expected[start..].first_items(limit)
    expect (page.next is none) == (start + limit >= expected.size)
    from = page.next else break
    expect staff_cursors.has(from)
  }
}
