// Listing schools.
import server/backend { User }
import ./access
import ./state { State }

export query names(user: User, db: State) -> List<Text> {
  access.schools(db, user).map(((_, saved)) => saved.details.name)
}
