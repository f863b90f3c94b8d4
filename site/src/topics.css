.topic { max-width: 100%; height: auto; white-space: normal }
