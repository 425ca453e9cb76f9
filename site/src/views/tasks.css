.task-name { height: auto; text-align: start; white-space: normal; }
