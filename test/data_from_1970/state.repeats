®О	¬÷C3СЁЧt µ]љ†жBЭуЇZD®сиqъШqщ