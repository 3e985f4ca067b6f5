// A writer's invitations and sets, and how many things are waiting for someone.
import server/backend { User }
import ../share/names { RawName }
import ./access
import ./bylines
import ./partners { Outline }
import ./set_rows { AnswerSet, Stage }
import ./state { State }

pub type Group = my_turn | under_way | accepted | ended

pub data ListedSet {
  key id: Text,
  theme_title: Text,
  partner_name: RawName,
  pairs: List<Outline>,
  stage: Stage,
  is_sent_back: Bool,
  group: Group,
  moved_at: Moment,
}

// Gives the one that moved last first.
export query list(user: User, db: State) -> List<ListedSet> {
  listed = access.own_sets(db, user).map((id, set) => ListedSet {
    id,
    theme_title: access.theme(db, set.theme_id).title,
    partner_name: bylines.name_of(db, set, set.partner_of(user.id)),
    pairs: partners.outlines(set.pairs, user.id),
    stage: set.stage,
    is_sent_back: set.is_sent_back(),
    group: group_of(set, user),
    moved_at: set.moved_at,
  })

  listed.sorted_by(set => set.moved_at).reversed()
}

fn group_of(set: AnswerSet, user: User) -> Group {
  moves = access.moves(user, set)
  if moves.has(:accept) or (moves.has(:sign) and not set.has_signed(user.id)) { return :my_turn }
  if set.stage is :accepted { return :accepted }
  if set.stage.is_final { :ended } else { :under_way }
}

pub data Waiting { as_writer: Int, as_editor: Int }

export query waiting(user: User, db: State) -> Waiting {
  Waiting {
    as_writer: access.own_sets(db, user).count((_, set) => group_of(set, user) is :my_turn),
    as_editor: access.desk(db, user).count((_, set) => access.moves(user, set).has(:decide)),
  }
}
