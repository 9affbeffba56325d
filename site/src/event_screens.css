.event-form { max-width: none }
