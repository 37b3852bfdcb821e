.booked-part { --gap: .25rem }
