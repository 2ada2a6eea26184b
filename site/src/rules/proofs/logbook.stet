part of logbook

proof fn trips_follow(course: Course, trips: [List<Load>], month: Int) {
  require 0 <= month <= trips.size

  claim after_trips(course, trips).follows(after_trips(course, trips[..month]))

  if month < trips.size { trips_follow(course, trips[..trips.size - 1], month) }
}
