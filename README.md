# germinate

Schedules germination tests on a lab robot, and works out each seed lot's viability.
