.booked-part { --gap: .25rem }
footer span { align-self: center }
