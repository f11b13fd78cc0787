तपाईंको पूरा नाम (your full name): 90 by 17
  part 4 was nudged by 3, 0
थर (surname): 15 by 9
जन्म मिति (date of birth): 52 by 12
उमेर (age): 24 by 13
गाउँ ठेगाना (village address): 57 by 13
वार्षिक कर (annual tax): 57 by 13
  part 3 took variant 0
  part 5 was nudged by 1, 0
तपाईंको पूरा नाम (your full name), centered in 64: 2 rows
तपाईंको पूरा नाम (your full name), highlighted: a bar of 68 by 40
गर्ने (to do): 18 by 15

                         ▄▀▀ ▄▄        ▀▀▄
                         ▀▄  ▀▀           ▀▄
  ▀▀▀▀▀▀█▀▀▀█▀▀▀█▀▀█▀▀▀▀▀▀█▀▀▀▀▀▀▀▀▀█▀▀▀▀▀▀█▀     ▀█▀▀▀█▀▀▀▀▀▀█▀▀█▀     ▀▀▀▀▀▀█▀▀█▀▀▀▀█▀▀▀█▀
    ▄▄▄▄█   █   █  █   ▄▀▀▀     ▄▀▀▄█ ▄▄   █       █   █      █  █            █  █    █   █
   █    █   ▀▄▄▄█  █    ▀▀▀▄    █  ▄█▀  █  █       ▀▄▄▄█   ██▀   █       ██▀▀▀█  █   ██▀▀▀█
   ▀▄   █       █  █   ██▀▀      ▀▀ █  ▄▀  █           █    ▀▄   █        ▀   █  █    ▀   █
     ▀  ▀       ▀  ▀     ▀▀         ▀      ▀          ▄█      ▀  ▀            ▀  ▀        ▀
                                                     ▀▄▄▀▄
                                                          ▀
   ▄▄  ▄▄▄▄▄▄▄▄▄▄
  ▀▄ █  █      █
  ▄▄▀   █   ▄▄▄▀
  ▀▄▄▄▄▀█   ▀█
        █     ▀▄

                                ▄▀▀▀▀▀▄▄    ▄▀▀▀▀▀▄▄
  ▄▄▄▄▄▄▄▄▄▄▄▄▄▄▄▄▄▄▄▄▄▄▄▄     ▄█▄▄▄▄▄▄▄█▄▄▄█▄▄▄▄▄▄▄█▄
          █         █   █       █   █   █   █       █
   ▄  ▀█▀▀█   ▄▄▄▄▄▄█▄▄▄█       █  ▄█▄▄▄█   █  ▄▀▀▀▀█
   ▀▄   █ █   ▀█   ▀█   █       █  ▀█   █   █  █    █
     ▀▀▀  █             █       █       █   █   ▀▄  █

             ▀▀▄
                ▀▄
  ▀▀▀▀▀█▀▀▀▀▀█▀▀▀█▀▀▀▀▀▀█▀
     ▄▄▀     █   █      █
  ▄    ▀▄   ██▀▀▀█   ██▀
   ▀▄   █    ▀   █    ▀▄
     ▀▀▀         ▀      ▀
                  ▄        ▄▄
                ▀▄▄▄▀        ▀▄
  ▄▄▄▄▄▄▄▄▄▄▄▄▄▄▄▄▄▄▄▄     ▄▄▄▄█▄▄▄▄▄▄▄▄▄▄▄▄▄▄▄▄▄▄▄▄▄▄▄▄▄▄▄
    █   █  █       █           █      █   █  █        █  █
   ▄█   █  █     ▀▀▄        ▄▀▀▀▀▄   ▄█   █  █   ▄▄▄▄▄█  █
   ▀▀   █  █  ▀▄    █       █    █   ▀▀   █  █   ▀█   █  █
        █  █    ▀▄▄▄▀       ▀▄▄▄▄▀        █  █        █  █

                ▄▄▄   ▄▀▀
               █   ▀▄ ▀▄
  ▀▀▀▀▀▀█▀▀█▀▀▀█▀▀██▀▀█▀▀▀▀▀▀▀█▀▀▀▀▀     ▀▀▀▀▀█▀▀▀▀▀▀▀▀▀▀█▀
   ▄▀▀▀▄█  █   █  █ ▀▄█   ▄▀▀▄█ ▄▄        ▄▀▀▄█ ▄▄       █
   █   ▄█  █   █  ▀▄▄▄█   █  ▄█▀  █       █  ▄█▀  █   ██▀
    ▀▀▀ █  █   █      █    ▀▀ █  ▄▀        ▀▀ █  ▄▀    ▀▄
        ▀  ▀   ▀      ▀       ▀               ▀          ▀
                                    ▄▄           ▄▄
                                   █   ██          ▀▄
            ▄▄▄▄▄▄▄▄▄▄▄▄▄▄▄▄▄▄▄▄▄▄▄▄█▄▄▄▄▄▄▄▄▄▄▄▄▄▄▄▄█▄
                  █   █   █  █    ▄▄█      ▄▄ █      █
             ▄▀▀▀▀█   █   █  █   ▀▄▄▄     █  ▀█▄▀▀▄  █
             █    █    ▀▀▀█  █   ▄▄▄▄▀    ▀▄▄▀█   █  █
              ▀▄  █       █  █   ▀▀▄▄         █  ▀   █


             ▄▄▄▄▄▄▄▄▄▄▄▄▄▄▄▄▄     ▄▄▄▄▄▄▄▄▄▄▄▄▄▄▄▄▄▄▄▄
              █   █      █  █            █  █    █   █
              █   █   ▄▄▄▀  █       ▄▄▄▄▄█  █   ▄█▄▄▄█
               ▀▀▀█   ▀█    █       ▀█   █  █   ▀█   █
                  █     ▀▄  █            █  █        █
                ▄▀▀▄
                 ▀▀ ▀▄

  ████████████████████████████████████▀▀███████████▀▀█████████████████
  ███████████████████████████████████ ███  ██████████▄▀███████████████
  ████████████▀▀▀▀▀▀▀▀▀▀▀▀▀▀▀▀▀▀▀▀▀▀▀▀ ▀▀▀▀▀▀▀▀▀▀▀▀▀▀▀▀ ▀█████████████
  ██████████████████ ███ ███ ██ ████▀▀ ██████▀▀█ ██████ ██████████████
  █████████████▀▄▄▄▄ ███ ███ ██ ███▄▀▀▀█████ ██▄ ▀▄▄▀██ ██████████████
  █████████████ ████ ████▄▄▄ ██ ███▀▀▀▀▄████▄▀▀▄ ███ ██ ██████████████
  ██████████████▄▀██ ███████ ██ ███▄▄▀▀█████████ ██▄███ ██████████████
  ████████████████████████████████████████████████████████████████████
  ████████████████████████████████████████████████████████████████████
  ████████████████████████████████████████████████████████████████████
  ████████████████████████████████████████████████████████████████████
  ████████████████████████████████████████████████████████████████████
  █████████████▀▀▀▀▀▀▀▀▀▀▀▀▀▀▀▀▀█████▀▀▀▀▀▀▀▀▀▀▀▀▀▀▀▀▀▀▀▀█████████████
  ██████████████ ███ ██████ ██ ████████████ ██ ████ ███ ██████████████
  ██████████████ ███ ███▀▀▀▄██ ███████▀▀▀▀▀ ██ ███▀ ▀▀▀ ██████████████
  ███████████████▄▄▄ ███▄ ████ ███████▄ ███ ██ ███▄ ███ ██████████████
  ██████████████████ █████▄▀██ ████████████ ██ ████████ ██████████████
  ████████████████▀▄▄▀████████████████████████████████████████████████
  █████████████████▄▄█▄▀██████████████████████████████████████████████
  ████████████████████████████████████████████████████████████████████

                 ▄▀▀
             ▀▀▄ ▀▄
                ▀▄
  ▀▀█▀▀▀█▀▀▀▀▀▀▀▀█▀
    █   █        █
   ██   █   ██▀▀▀█
        █    ▀   █
        ▀        ▀

