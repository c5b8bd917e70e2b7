# Septic Tanker Day Planner

An HTTP service that books septic tank emptying, and plans the trips to treatment plants in between.
